// Lets the goals of one class wait for a grade that has room for them.
import ./limits { ClassLimits }
import ./schedule { Grade }

// A goal to bridge in any grade from `earliest` to `latest`. `position` is its place among the
// lessons without limits.
pub data Request { position: Size, goal: Size, earliest: Grade, latest: Grade }
  where earliest <= latest

pub data Booking { request: Request, grade: Grade, is_over_limit: Bool }

// How many of a grade's goals are within its limit.
pub spec fn load(bookings: [Booking], grade: Int) -> Int {
  bookings.count(each => each.grade == grade and not each.is_over_limit)
}

// Whether each request is booked once, in one of its grades, and all that's past a limit is marked.
pub spec fn is_allowed(bookings: [Booking], requests: [Request], limits: ClassLimits) -> Bool {
  is_permutation(bookings.map(each => each.request), requests)
    and (every each in bookings { each.request.earliest <= each.grade <= each.request.latest })
    and every grade, limit in limits { load(bookings, grade) <= limit }
}

pub spec fn is_full(bookings: [Booking], limits: ClassLimits, grade: Int) -> Bool {
  limits.get(grade) is some(limit) and load(bookings, grade) >= limit
}

pub spec fn is_as_urgent(request: Request, other: Request) -> Bool {
  request.latest < other.latest
    or (request.latest == other.latest and request.position <= other.position)
}

// Whether a goal waits only past grades that are full, and have no less urgent goal.
pub spec fn waits_only_if_needed(bookings: [Booking], limits: ClassLimits) -> Bool {
  every each in bookings {
    (every grade in each.request.earliest..each.grade { is_full(bookings, limits, grade) })
      and every other in bookings {
        if each.request.earliest <= other.grade < each.grade {
          is_as_urgent(other.request, each.request)
        }
      }
  }
}

// Whether a goal is over the limit only in a grade that's full, and none of whose goals can wait.
// Those within the limit come before it.
pub spec fn is_over_only_if_needed(bookings: [Booking], limits: ClassLimits) -> Bool {
  every each in bookings {
    if each.is_over_limit {
      is_full(bookings, limits, each.grade) and every other in bookings {
        if other.grade == each.grade {
          other.request.latest == other.grade
            and (other.is_over_limit or other.request.position <= each.request.position)
        }
      }
    }
  }
}

// Whether they're in order of grade, and within a grade in their order without limits.
pub spec fn is_listed_in_order(bookings: [Booking]) -> Bool {
  every at, later in bookings {
    every each in bookings[..at] {
      each.grade < later.grade
        or (each.grade == later.grade and each.request.position <= later.request.position)
    }
  }
}

pub spec fn count_over(bookings: [Booking]) -> Int { bookings.count(each => each.is_over_limit) }

// Whether no other way of letting these goals wait puts fewer over the limits.
pub spec fn has_fewest_over(bookings: [Booking], limits: ClassLimits) -> Bool {
  every rival: List<Booking> {
    if is_allowed(rival, bookings.map(each => each.request), limits) {
      count_over(bookings) <= count_over(rival)
    }
  }
}

// Returns the goals in the order in which to teach them.
//
// Each grade is to take its most urgent goals first. No goal's grade depends on a less urgent one,
// so it's the same to take the goals in order of urgency, and give each the first grade with room.
pub fn fit(requests: [Request], limits: ClassLimits) -> List<Booking> {
  claim is_allowed(result, requests, limits)
  claim waits_only_if_needed(result, limits)
  claim is_over_only_if_needed(result, limits)
  claim is_listed_in_order(result)
  claim has_fewest_over(result, limits)

  by_urgency = requests.sorted_by(each => (each.latest, each.position))
  var bookings = List<Booking>(), room = copy limits
  for at, request in by_urgency {
    invariant bookings.map(each => each.request) == by_urgency[..at]
    invariant every each in bookings { each.request.earliest <= each.grade <= each.request.latest }
    invariant every grade: Int {
      room.has(grade) == limits.has(grade)
        and if room.has(grade) { room[grade] == limits[grade] - load(bookings, grade) }
    }

    invariant waits_only_if_needed(bookings, limits)
    invariant is_over_only_if_needed(bookings, limits)

    prove every each in bookings { is_as_urgent(each.request, request) }
    var grade = request.earliest
    while grade < request.latest and room.get(grade) == 0 {
      invariant request.earliest <= grade <= request.latest
      invariant every full in request.earliest..grade { room.get(full) == 0 }

      grade += 1
    }

    bookings.push(Booking { request, grade, is_over_limit: room.get(grade) == 0 })
    if edit room.get(grade) is some(left) and left > 0 { left -= 1 }
  }

  bookings.sort_by(booking => (booking.grade, booking.request.position))
  proof fewest_are_over(bookings, requests, limits)
  bookings
}

proof fn fewest_are_over(best: [Booking], requests: [Request], limits: ClassLimits) {
  require waits_only_if_needed(best, limits), is_over_only_if_needed(best, limits)
  require is_allowed(best, requests, limits)
  claim has_fewest_over(best, limits)

  spec own = best.map(each => each.request)
  prove every rival: List<Booking> {
    if is_allowed(rival, own, limits) { count_over(best) <= count_over(rival) }
  } by {
    if is_allowed(rival, own, limits) { rival_does_no_better(best, rival, own, limits) }
  }
}

// The goals in crowded grades can't be taken in any others, and those grades are all full. So any
// rival has at least as many goals in them, and no more of those within the limits.
proof fn rival_does_no_better(
  best: [Booking],
  rival: [Booking],
  requests: [Request],
  limits: ClassLimits,
) {
  require waits_only_if_needed(best, limits), is_over_only_if_needed(best, limits)
  require is_allowed(best, requests, limits), is_allowed(rival, requests, limits)
  claim count_over(best) <= count_over(rival)

  rival_is_as_crowded(best, rival, requests, limits)
  rival_fits_no_more(best, rival, limits, 100)
  prove best.count(each => is_crowded(best, each.grade))
    == count_over(best) + crowded_load(best, best, 100)
  prove rival.count(each => is_crowded(best, each.grade))
    <= count_over(rival) + crowded_load(best, rival, 100)
}

// Whether a grade has a goal that's over the limit, or made one wait for a crowded grade.
spec fn is_crowded(bookings: [Booking], grade: Int) -> Bool {
  decreases 100 - grade

  any each in bookings {
    (each.grade == grade and each.is_over_limit)
      or (each.request.earliest <= grade < each.grade and is_crowded(bookings, each.grade))
  }
}

spec fn is_trapped(bookings: [Booking], request: Request) -> Bool {
  every grade in request.earliest..=request.latest { is_crowded(bookings, grade) }
}

// How many of `bookings` are within the limits, in the grades below `end` that are crowded in
// `best`.
spec fn crowded_load(best: [Booking], bookings: [Booking], end: Int) -> Int {
  bookings.count(
    each => each.grade < end and is_crowded(best, each.grade) and not each.is_over_limit
  )
}

proof fn crowded_goal_is_trapped(best: [Booking], limits: ClassLimits, booking: Booking) {
  require waits_only_if_needed(best, limits), is_over_only_if_needed(best, limits)
  require best.has(booking), is_crowded(best, booking.grade)
  decreases 100 - booking.grade
  claim is_trapped(best, booking.request)

  prove every later in best {
    if booking.grade < later.grade and is_crowded(best, later.grade) {
      is_trapped(best, later.request)
    }
  } by {
    crowded_goal_is_trapped(best, limits, later)
  }
}

proof fn rival_is_as_crowded(
  best: [Booking],
  rival: [Booking],
  requests: [Request],
  limits: ClassLimits,
) {
  require waits_only_if_needed(best, limits), is_over_only_if_needed(best, limits)
  require is_allowed(best, requests, limits), is_allowed(rival, requests, limits)
  claim best.count(each => is_crowded(best, each.grade))
    <= rival.count(each => is_crowded(best, each.grade))

  prove every each in best {
    if is_crowded(best, each.grade) { is_trapped(best, each.request) }
  } by {
    crowded_goal_is_trapped(best, limits, each)
  }

  counts_requests(best, requests, request => is_trapped(best, request))
  counts_requests(rival, requests, request => is_trapped(best, request))
}

proof fn counts_requests(bookings: [Booking], requests: [Request], passes: fn(Request) -> Bool) {
  require is_permutation(bookings.map(each => each.request), requests)
  claim bookings.count(each => passes(each.request)) == requests.count(passes)

  prove bookings.map(each => each.request).count(passes) == requests.count(passes)
}

proof fn rival_fits_no_more(best: [Booking], rival: [Booking], limits: ClassLimits, end: Int) {
  require waits_only_if_needed(best, limits), is_over_only_if_needed(best, limits)
  require every grade, limit in limits { load(rival, grade) <= limit }
  decreases end
  claim crowded_load(best, rival, end) <= crowded_load(best, best, end)

  if end > 0 {
    rival_fits_no_more(best, rival, limits, end - 1)
    if is_crowded(best, end - 1) {
      prove is_full(best, limits, end - 1)

      // So its load joins the best's count.
      prove crowded_load(best, best, end) == crowded_load(best, best, end - 1) + load(best, end - 1)

      // This grade adds its whole limit to the best's count, and at most that to the rival's.
      prove crowded_load(best, rival, end)
        == crowded_load(best, rival, end - 1) + load(rival, end - 1)
    }
  }
}
