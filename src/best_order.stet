// Finds the order that takes the most of a few bursts, with the least lateness in all.
import ./camera { Body, Burst }
import ./pace { Load, PacedJob }
import ./timeline { Job }
import ./times { Seconds, long_ago }
import ./timing

part proofs/best_order

// The search keeps a list for every set of bursts, so each burst doubles its work.
pub const most_bursts = 8

// A job that may be taken, and the time after which it's late.
pub data Candidate { paced: PacedJob, allowed_end: Seconds }

pub spec fn are_paced(candidates: [Candidate], body: Body, bursts: [Burst]) -> Bool {
  every each in candidates { each.paced.is_paced(body, bursts) }
}

pub data Score { taken: Int, lateness: Seconds }

pub fn Score.beats(self, other: Score) -> Bool {
  @taken > other.taken or @taken == other.taken and @lateness < other.lateness
}

// Some of the candidates, by position, in an order that works.
pub data Order { positions: List<Size>, frames: Int, lateness: Seconds, load: Load }

pub fn Order.score(self) -> Score { Score { taken: @positions.size, lateness: @lateness } }

pub spec fn jobs_at(positions: [Size], candidates: [Candidate]) -> [Job] {
  require every at in positions { at < candidates.size }

  positions.map(at => candidates[at].paced.job)
}

// The camera can take these candidates in this order, and none of them is there twice.
pub spec fn is_possible(
  positions: [Size],
  candidates: [Candidate],
  body: Body,
  bursts: [Burst],
) -> Bool {
  (every at in positions { at < candidates.size })
    and positions.all_distinct(at => at)
    and timing.works(jobs_at(positions, candidates), body, bursts)
}

pub spec fn lateness_of(
  positions: [Size],
  candidates: [Candidate],
  body: Body,
  bursts: [Burst],
) -> Seconds {
  require every at in positions { at < candidates.size }

  last = positions.last() else return 0
  closes = timing.finish(jobs_at(positions, candidates), body, bursts)
  lateness_of(positions[..positions.size - 1], candidates, body, bursts)
    + max(closes - candidates[last].allowed_end, 0)
}

// The order is possible, and its figures are the timeline's.
pub spec fn Order.is_sound(self, candidates: [Candidate], body: Body, bursts: [Burst]) -> Bool {
  is_possible(@positions, candidates, body, bursts)
    and @frames == timing.total_frames(jobs_at(@positions, candidates), bursts)
    and @load.progress() == timing.after(jobs_at(@positions, candidates), body, bursts)
    and @lateness == lateness_of(@positions, candidates, body, bursts)
}

pub spec fn Order.stands_up_to(
  self,
  rival: [Size],
  candidates: [Candidate],
  body: Body,
  bursts: [Burst],
) -> Bool {
  require every at in rival { at < candidates.size }

  @positions.size > rival.size
    or @positions.size == rival.size and @lateness <= lateness_of(rival, candidates, body, bursts)
}

// It builds the orders of each set of candidates from those of the sets that have one fewer. A set
// is a number, with a bit for each candidate.
pub fn search(candidates: [Candidate], body: Body, bursts: [Burst]) -> Order {
  require candidates.size <= most_bursts
  proved require are_paced(candidates, body, bursts)
  claim result.is_sound(candidates, body, bursts)

  // No order takes more of the candidates, or as many with less lateness.
  claim every rival: List<Size> {
    if is_possible(rival, candidates, body, bursts) {
      result.stands_up_to(rival, candidates, body, bursts)
    }
  }

  var best = Order { positions: [], frames: 0, lateness: 0, load: Load.idle_at(long_ago) }
  var orders_of: List<List<Order>> = [[best]]
  for set in 1..1 << candidates.size {
    // No order that has been kept beats the best.
    invariant every orders in orders_of {
      every order in orders { not order.score().beats(best.score()) }
    }

    // Each set so far has orders that are as good as any of its others.
    invariant every done, orders in orders_of {
      are_orders_of(done, orders, candidates, body, bursts)
        and leaves_none_out(done, orders, orders_of[..done], candidates, body, bursts)
    }

    orders = useful_orders(set, orders_of, candidates, body, bursts)
    for seen, order in orders {
      invariant every earlier in orders_of {
        every other in earlier { not other.score().beats(best.score()) }
      }

      invariant every other in orders[..seen] { not other.score().beats(best.score()) }

      if order.score().beats(best.score()) { best = order }
    }

    orders_of.push(orders)
  }

  prove every rival: List<Size> {
    if is_possible(rival, candidates, body, bursts) {
      best.stands_up_to(rival, candidates, body, bursts)
    }
  } by {
    best_kept_is_best(best, rival, orders_of, candidates, body, bursts)
  }

  best
}

// Tries each member of the set as the last, after each useful order of the others.
fn useful_orders(
  set: Size,
  orders_of: [List<Order>],
  candidates: [Candidate],
  body: Body,
  bursts: [Burst],
) -> List<Order> {
  proved require are_paced(candidates, body, bursts)
  proved require set == orders_of.size
    and candidates.size <= most_bursts
    and set < 1 << candidates.size
  proved require every done, orders in orders_of {
    are_orders_of(done, orders, candidates, body, bursts)
  }

  claim are_orders_of(set, result, candidates, body, bursts)
  claim leaves_none_out(set, result, orders_of, candidates, body, bursts)

  var useful = List<Order>()
  for last in reverse 0..candidates.size {
    invariant are_orders_of(set, useful, candidates, body, bursts)
    invariant every tried in last..candidates.size {
      if has_member(set, tried) {
        covers_endings(useful, orders_of[set - (1 << tried)], tried, candidates, body, bursts)
      }
    }

    if not has_member(set, last) { continue }
    proof one_member_fewer(set, last)
    shorter = orders_of[set - (1 << last)]
    spec before = useful
    for seen, order in shorter {
      invariant are_orders_of(set, useful, candidates, body, bursts)
      invariant every earlier in before {
        any kept in useful { kept.is_as_good_as(earlier) }
      }

      invariant covers_endings(useful, shorter[..seen], last, candidates, body, bursts)

      longer = order.followed_by(last, candidates, body, bursts) else continue
      keep_if_useful(edit useful, longer)
    }
  }

  useful
}

fn has_member(set: Size, position: Size) -> Bool {
  require position < most_bursts

  (set & (1 << position)) != 0
}

// Returns none if the order has that candidate, or it would overfill the card or miss its deadline.
fn Order.followed_by(
  self,
  at: Size,
  candidates: [Candidate],
  body: Body,
  bursts: [Burst],
) -> Order? {
  proved require @is_sound(candidates, body, bursts) and at < candidates.size
  proved require candidates[at].paced.is_paced(body, bursts)
  claim (result is not none) == is_possible(@positions + [at], candidates, body, bursts)
  claim if result is some(longer) {
    longer.positions == @positions + [at] and longer.is_sound(candidates, body, bursts)
  }

  prove jobs_at(@positions + [at], candidates)
    == jobs_at(@positions, candidates) + [candidates[at].paced.job]
  proof timing.one_more_job(jobs_at(@positions, candidates), candidates[at].paced.job, body, bursts)

  if @positions.has(at) { return none }
  Candidate { paced, allowed_end } = candidates[at]
  frames = @frames + bursts[paced.job.burst].frame_count()
  if frames > body.card_frames() { return none }

  load = paced.after(@load)
  closes = load.closed_at(body)
  if closes > paced.job.deadline { return none }
  lateness = @lateness + max(closes - allowed_end, 0)
  Order { positions: @positions + [at], frames, lateness, load }
}

// Keeps just the orders of a set that no other is as good as.
fn keep_if_useful(edit orders: List<Order>, take order: Order) {
  claim every kept in orders { kept == old order or (old orders).has(kept) }
  claim every given in old orders + [old order] {
    any kept in orders { kept.is_as_good_as(given) }
  }

  if orders.any(other => other.is_as_good_as(order)) { return }
  orders.retain(other => not order.is_as_good_as(other))
  orders.push(order)
}

// Less lateness isn't enough, since a later order may free the camera or its buffer sooner.
fn Order.is_as_good_as(self, other: Order) -> Bool {
  @lateness <= other.lateness and @load.is_no_later_than(other.load)
}
