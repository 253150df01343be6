// One class, with its bridging lessons fitted into its limits. The report and the timetable both
// start from this, so they give the same lessons.
import ./booking
import ./changeover { Changeover }
import ./journey { Journey }
import ./limits { ClassLimits }
import ./waiting { Booking }

pub data BookedClass { class: Journey, limits: ClassLimits, bookings: List<Booking> }

pub fn BookedClass.new(changeover: Changeover, start_year: Int) -> BookedClass {
  class = Journey(changeover, start_year)
  limits = changeover.limits.for_class(class.cohort)
  BookedClass { bookings: booking.book(class, limits), class, limits }
}
