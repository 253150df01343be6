// Lets the goals of one class wait for a grade that has room for them.
part waiting_lemmas

import ./limits { ClassLimits }
import ./schedule { Grade }

// A goal to bridge in any grade from `earliest` to `latest`. `position` is its place among the
// lessons without limits.
pub data Request { position: Size, goal: Size, earliest: Grade, latest: Grade }
  where earliest <= latest

pub data Booking { request: Request, grade: Grade, is_over_limit: Bool }

// How many of a grade's goals are within its limit.
pub spec fn load(bookings: [Booking], grade: Int) -> Int {
  bookings.count(each => each.grade == grade and not each.is_over_limit)
}

// Whether each request is booked once, in one of its grades, and all that's past a limit is marked.
pub spec fn is_allowed(bookings: [Booking], requests: [Request], limits: ClassLimits) -> Bool {
  is_permutation(bookings.map(each => each.request), requests)
    and (every each in bookings { each.request.earliest <= each.grade <= each.request.latest })
    and every grade, limit in limits { load(bookings, grade) <= limit }
}

pub spec fn is_full(bookings: [Booking], limits: ClassLimits, grade: Int) -> Bool {
  limits.get(grade) is some(limit) and load(bookings, grade) >= limit
}

pub spec fn is_as_urgent(request: Request, other: Request) -> Bool {
  request.latest < other.latest
    or (request.latest == other.latest and request.position <= other.position)
}

// Whether a goal waits only past grades that are full, and have no less urgent goal.
pub spec fn waits_only_if_needed(bookings: [Booking], limits: ClassLimits) -> Bool {
  every each in bookings {
    (every grade in each.request.earliest..each.grade { is_full(bookings, limits, grade) })
      and every other in bookings {
        if each.request.earliest <= other.grade < each.grade {
          is_as_urgent(other.request, each.request)
        }
      }
  }
}

// Whether a goal is over the limit only in a grade that's full, and none of whose goals can wait.
// Those within the limit come before it.
pub spec fn is_over_only_if_needed(bookings: [Booking], limits: ClassLimits) -> Bool {
  every each in bookings {
    if each.is_over_limit {
      is_full(bookings, limits, each.grade) and every other in bookings {
        if other.grade == each.grade {
          other.request.latest == other.grade
            and (other.is_over_limit or other.request.position <= each.request.position)
        }
      }
    }
  }
}

// Whether they're in order of grade, and within a grade in their order without limits.
pub spec fn is_listed_in_order(bookings: [Booking]) -> Bool {
  every at, later in bookings {
    every each in bookings[..at] {
      each.grade < later.grade
        or (each.grade == later.grade and each.request.position <= later.request.position)
    }
  }
}

pub spec fn count_over(bookings: [Booking]) -> Int { bookings.count(each => each.is_over_limit) }

// Whether no other way of letting these goals wait puts fewer over the limits.
pub spec fn has_fewest_over(bookings: [Booking], limits: ClassLimits) -> Bool {
  every rival: List<Booking> {
    if is_allowed(rival, bookings.map(each => each.request), limits) {
      count_over(bookings) <= count_over(rival)
    }
  }
}

// Returns the goals in the order in which to teach them.
//
// Each grade is to take its most urgent goals first. No goal's grade depends on a less urgent one,
// so it's the same to take the goals in order of urgency, and give each the first grade with room.
pub fn fit(requests: [Request], limits: ClassLimits) -> List<Booking> {
  claim is_allowed(result, requests, limits)
  claim waits_only_if_needed(result, limits)
  claim is_over_only_if_needed(result, limits)
  claim is_listed_in_order(result)
  claim has_fewest_over(result, limits)

  by_urgency = requests.sorted_by(each => (each.latest, each.position))
  var bookings = List<Booking>(), room = copy limits
  for at, request in by_urgency {
    invariant bookings.map(each => each.request) == by_urgency[..at]
    invariant every each in bookings { each.request.earliest <= each.grade <= each.request.latest }
    invariant every grade: Int {
      room.has(grade) == limits.has(grade)
        and if room.has(grade) { room[grade] == limits[grade] - load(bookings, grade) }
    }

    invariant waits_only_if_needed(bookings, limits)
    invariant is_over_only_if_needed(bookings, limits)

    prove every each in bookings { is_as_urgent(each.request, request) }
    var grade = request.earliest
    while grade < request.latest and room.get(grade) == 0 {
      invariant request.earliest <= grade <= request.latest
      invariant every full in request.earliest..grade { room.get(full) == 0 }

      grade += 1
    }

    bookings.push(Booking { request, grade, is_over_limit: room.get(grade) == 0 })
    if edit room.get(grade) is some(left) and left > 0 { left -= 1 }
  }

  bookings.sort_by(booking => (booking.grade, booking.request.position))
  proof fewest_are_over(bookings, requests, limits)
  bookings
}
