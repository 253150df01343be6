// Why no other way of letting goals wait puts fewer over the limits than `fit` does.
part of waiting

proof fn fewest_are_over(best: [Booking], requests: [Request], limits: ClassLimits) {
  require waits_only_if_needed(best, limits), is_over_only_if_needed(best, limits)
  require is_allowed(best, requests, limits)
  claim has_fewest_over(best, limits)

  spec own = best.map(each => each.request)
  prove every rival: List<Booking> {
    if is_allowed(rival, own, limits) { count_over(best) <= count_over(rival) }
  } by {
    if is_allowed(rival, own, limits) { rival_does_no_better(best, rival, own, limits) }
  }
}

// The goals in crowded grades can't be taken in any others, and those grades are all full. So any
// rival has at least as many goals in them, and no more of those within the limits.
proof fn rival_does_no_better(
  best: [Booking],
  rival: [Booking],
  requests: [Request],
  limits: ClassLimits,
) {
  require waits_only_if_needed(best, limits), is_over_only_if_needed(best, limits)
  require is_allowed(best, requests, limits), is_allowed(rival, requests, limits)
  claim count_over(best) <= count_over(rival)

  rival_is_as_crowded(best, rival, requests, limits)
  rival_fits_no_more(best, rival, limits, 100)
  prove best.count(each => is_crowded(best, each.grade))
    == count_over(best) + crowded_load(best, best, 100)
  prove rival.count(each => is_crowded(best, each.grade))
    <= count_over(rival) + crowded_load(best, rival, 100)
}

// Whether a grade has a goal that's over the limit, or made one wait for a crowded grade.
spec fn is_crowded(bookings: [Booking], grade: Int) -> Bool {
  decreases 100 - grade

  any each in bookings {
    (each.grade == grade and each.is_over_limit)
      or (each.request.earliest <= grade < each.grade and is_crowded(bookings, each.grade))
  }
}

spec fn is_trapped(bookings: [Booking], request: Request) -> Bool {
  every grade in request.earliest..=request.latest { is_crowded(bookings, grade) }
}

// How many of `bookings` are within the limits, in the grades below `end` that are crowded in
// `best`.
spec fn crowded_load(best: [Booking], bookings: [Booking], end: Int) -> Int {
  bookings.count(
    each => each.grade < end and is_crowded(best, each.grade) and not each.is_over_limit
  )
}

proof fn crowded_goal_is_trapped(best: [Booking], limits: ClassLimits, booking: Booking) {
  require waits_only_if_needed(best, limits), is_over_only_if_needed(best, limits)
  require best.has(booking), is_crowded(best, booking.grade)
  decreases 100 - booking.grade
  claim is_trapped(best, booking.request)

  prove every later in best {
    if booking.grade < later.grade and is_crowded(best, later.grade) {
      is_trapped(best, later.request)
    }
  } by {
    crowded_goal_is_trapped(best, limits, later)
  }
}

proof fn rival_is_as_crowded(
  best: [Booking],
  rival: [Booking],
  requests: [Request],
  limits: ClassLimits,
) {
  require waits_only_if_needed(best, limits), is_over_only_if_needed(best, limits)
  require is_allowed(best, requests, limits), is_allowed(rival, requests, limits)
  claim best.count(each => is_crowded(best, each.grade))
    <= rival.count(each => is_crowded(best, each.grade))

  prove every each in best {
    if is_crowded(best, each.grade) { is_trapped(best, each.request) }
  } by {
    crowded_goal_is_trapped(best, limits, each)
  }

  counts_requests(best, requests, request => is_trapped(best, request))
  counts_requests(rival, requests, request => is_trapped(best, request))
}

proof fn counts_requests(bookings: [Booking], requests: [Request], passes: fn(Request) -> Bool) {
  require is_permutation(bookings.map(each => each.request), requests)
  claim bookings.count(each => passes(each.request)) == requests.count(passes)

  prove bookings.map(each => each.request).count(passes) == requests.count(passes)
}

proof fn rival_fits_no_more(best: [Booking], rival: [Booking], limits: ClassLimits, end: Int) {
  require waits_only_if_needed(best, limits), is_over_only_if_needed(best, limits)
  require every grade, limit in limits { load(rival, grade) <= limit }
  decreases end
  claim crowded_load(best, rival, end) <= crowded_load(best, best, end)

  if end > 0 {
    rival_fits_no_more(best, rival, limits, end - 1)
    if is_crowded(best, end - 1) {
      // A crowded grade has used up its limit.
      prove is_full(best, limits, end - 1)

      // So its load joins the best's count.
      prove crowded_load(best, best, end) == crowded_load(best, best, end - 1) + load(best, end - 1)

      // This grade adds its whole limit to the best's count, and at most that to the rival's.
      prove crowded_load(best, rival, end)
        == crowded_load(best, rival, end - 1) + load(rival, end - 1)
    }
  }
}
