// Lets the goals of one class wait for a grade that has room for them.
import ./limits { ClassLimits }

// A goal to bridge in any grade from `earliest` to `latest`. `position` is its place among the
// lessons without limits.
pub data Request { position: Size, goal: Size, earliest: Int, latest: Int } where earliest <= latest

pub data Booking { request: Request, grade: Int, is_over_limit: Bool }

// Returns the goals in the order in which to teach them.
//
// Each grade is to take its most urgent goals first. No goal's grade depends on a less urgent one,
// so it's the same to take the goals in order of urgency, and give each the first grade with room.
pub fn fit(requests: [Request], limits: ClassLimits) -> List<Booking> {
  var bookings = List<Booking>(), loads = Map<Int, Int>()
  for request in requests.sorted_by(each => (each.latest, each.position)) {
    var grade = request.earliest
    while grade < request.latest and is_full(limits, loads, grade) { grade += 1 }
    bookings.push(Booking { request, grade, is_over_limit: is_full(limits, loads, grade) })
    loads.increment(grade)
  }

  bookings.sorted_by(booking => (booking.grade, booking.request.position))
}

fn is_full(limits: ClassLimits, loads: Map<Int, Int>, grade: Int) -> Bool {
  limits.get(grade) is some(limit) and (loads.get(grade) else 0) >= limit
}
