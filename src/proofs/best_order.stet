// Why the search finds the best order. For every possible order, it keeps one of the same set
// that's as good. That's so of the empty order, and stays so when the same candidate is added to
// both.
part of best_order

spec fn is_set_of(set: Size, positions: [Size]) -> Bool {
  every at in 0..most_bursts { has_member(set, at) == positions.has(at) }
}

spec fn are_orders_of(
  set: Size,
  orders: [Order],
  candidates: [Candidate],
  body: Body,
  bursts: [Burst],
) -> Bool {
  every order in orders {
    order.is_sound(candidates, body, bursts) and is_set_of(set, order.positions)
  }
}

// If the rival is possible, one of the orders is no later, and leaves the camera no busier.
spec fn covers(
  orders: [Order],
  rival: [Size],
  candidates: [Candidate],
  body: Body,
  bursts: [Burst],
) -> Bool {
  if not is_possible(rival, candidates, body, bursts) { return true }
  lateness = lateness_of(rival, candidates, body, bursts)
  progress = timing.after(jobs_at(rival, candidates), body, bursts)
  any order in orders {
    order.lateness <= lateness and order.load.progress().is_no_later_than(progress)
  }
}

spec fn covers_endings(
  orders: [Order],
  shorter: [Order],
  last: Size,
  candidates: [Candidate],
  body: Body,
  bursts: [Burst],
) -> Bool {
  every order in shorter {
    covers(orders, order.positions + [last], candidates, body, bursts)
  }
}

// The set's orders cover every way of adding one candidate to an order of a smaller set.
spec fn leaves_none_out(
  set: Size,
  orders: [Order],
  smaller: [List<Order>],
  candidates: [Candidate],
  body: Body,
  bursts: [Burst],
) -> Bool {
  require candidates.size <= most_bursts

  every last in 0..candidates.size {
    if has_member(set, last) {
      smaller.get(set - (1 << last)) is some(shorter)
        and covers_endings(orders, shorter, last, candidates, body, bursts)
    }
  }
}

proof fn one_member_fewer(set: Size, last: Size) {
  require set < 1 << most_bursts and last < most_bursts and has_member(set, last)
  claim set >= 1 << last
  claim every at in 0..most_bursts {
    has_member(set - (1 << last), at) == (at != last and has_member(set, at))
  }
}

proof fn one_member_more(set: Size, last: Size, count: Size) {
  require last < count <= most_bursts and set < 1 << count and not has_member(set, last)
  claim set + (1 << last) < 1 << count and has_member(set + (1 << last), last)
  claim every at in 0..most_bursts {
    has_member(set + (1 << last), at) == (at == last or has_member(set, at))
  }
}

spec fn is_whole_search(
  orders_of: [List<Order>],
  candidates: [Candidate],
  body: Body,
  bursts: [Burst],
) -> Bool {
  candidates.size <= most_bursts
    and orders_of.size == 1 << candidates.size
    and orders_of[0].size == 1
    and every set, orders in orders_of {
      are_orders_of(set, orders, candidates, body, bursts)
        and leaves_none_out(set, orders, orders_of[..set], candidates, body, bursts)
    }
}

spec fn set_of(positions: [Size]) -> Int {
  require every at in positions { at < most_bursts }

  last = positions.last() else return 0
  set_of(positions[..positions.size - 1]) + (1 << last)
}

proof fn same_members_take_as_much(
  one: [Size],
  other: [Size],
  candidates: [Candidate],
  bursts: [Burst],
) {
  require one.all_distinct(at => at) and other.all_distinct(at => at)
  require every at in one { at < candidates.size and other.has(at) }
  require every at in other { at < candidates.size and one.has(at) }
  claim one.size == other.size
  claim timing.total_frames(jobs_at(one, candidates), bursts)
    == timing.total_frames(jobs_at(other, candidates), bursts)

  prove is_permutation(one, other)
}

// An order that's as good as a rival of the same set still is when both take one more.
proof fn stays_as_good(
  order: Order,
  rival: [Size],
  last: Size,
  candidates: [Candidate],
  body: Body,
  bursts: [Burst],
) {
  require order.is_sound(candidates, body, bursts)
  require is_possible(rival, candidates, body, bursts)
    and is_possible(rival + [last], candidates, body, bursts)
  require (every at in rival { order.positions.has(at) })
    and every at in order.positions { rival.has(at) }
  require order.lateness <= lateness_of(rival, candidates, body, bursts)
  require order.load.progress()
    .is_no_later_than(timing.after(jobs_at(rival, candidates), body, bursts))

  spec longer = order.positions + [last]
  claim is_possible(longer, candidates, body, bursts)
  claim lateness_of(longer, candidates, body, bursts)
    <= lateness_of(rival + [last], candidates, body, bursts)
  claim timing.after(jobs_at(longer, candidates), body, bursts)
    .is_no_later_than(timing.after(jobs_at(rival + [last], candidates), body, bursts))

  spec job = candidates[last].paced.job
  spec own_jobs = jobs_at(order.positions, candidates)
  spec rival_jobs = jobs_at(rival, candidates)
  prove jobs_at(longer, candidates) == own_jobs + [job]
  prove jobs_at(rival + [last], candidates) == rival_jobs + [job]
  same_members_take_as_much(order.positions, rival, candidates, bursts)
  timing.one_more_job(own_jobs, job, body, bursts)
  timing.one_more_job(rival_jobs, job, body, bursts)
  timing.sooner_stays_sooner(
    order.load.progress(),
    timing.after(rival_jobs, body, bursts),
    job,
    body,
    bursts,
  )
}

proof fn every_order_is_covered(
  rival: [Size],
  orders_of: [List<Order>],
  candidates: [Candidate],
  body: Body,
  bursts: [Burst],
) {
  require is_whole_search(orders_of, candidates, body, bursts)
  require is_possible(rival, candidates, body, bursts)
  decreases rival.size
  claim 0 <= set_of(rival) < orders_of.size and is_set_of(set_of(rival), rival)
  claim covers(orders_of[set_of(rival)], rival, candidates, body, bursts)

  if rival.last() is some(last) {
    spec start = rival[..rival.size - 1]
    prove rival == start + [last]
    every_order_is_covered(start, orders_of, candidates, body, bursts)
    one_member_more(set_of(start), last, candidates.size)
    spec shorter = orders_of[set_of(start)]
    prove covers_endings(orders_of[set_of(rival)], shorter, last, candidates, body, bursts)
    spec lateness = lateness_of(start, candidates, body, bursts)
    spec progress = timing.after(jobs_at(start, candidates), body, bursts)
    if shorter.first_where(
      order => order.lateness <= lateness and order.load.progress().is_no_later_than(progress)
    ) is some(order) {
      stays_as_good(order, start, last, candidates, body, bursts)
    }
  }
}

proof fn best_kept_is_best(
  best: Order,
  rival: [Size],
  orders_of: [List<Order>],
  candidates: [Candidate],
  body: Body,
  bursts: [Burst],
) {
  require is_whole_search(orders_of, candidates, body, bursts)
  require is_possible(rival, candidates, body, bursts)
  require every orders in orders_of {
    every order in orders { not order.score().beats(best.score()) }
  }

  claim best.stands_up_to(rival, candidates, body, bursts)

  every_order_is_covered(rival, orders_of, candidates, body, bursts)
  spec lateness = lateness_of(rival, candidates, body, bursts)
  if orders_of[set_of(rival)].first_where(order => order.lateness <= lateness) is some(order) {
    same_members_take_as_much(order.positions, rival, candidates, bursts)
  }
}
