// Finds the order that takes the most of a few bursts, with the least lateness in all.
import ./camera { Body, Burst }
import ./pace { Load, Pace }
import ./timeline { Job }
import ./times { Seconds }

// The search keeps a list for every set of bursts, so each burst doubles its work.
pub const most_bursts = 8

// A job that may be taken, and the time after which it's late.
pub data Candidate { job: Job, allowed_end: Seconds }

pub data Score { taken: Int, lateness: Seconds }

pub fn Score.beats(self, other: Score) -> Bool {
  @taken > other.taken or @taken == other.taken and @lateness < other.lateness
}

// Some of the candidates, by position, in an order that works.
pub data Order { positions: List<Size>, lateness: Seconds, load: Load }

pub fn Order.score(self) -> Score { Score { taken: @positions.size, lateness: @lateness } }

// It builds the orders of each set of candidates from those of the sets that have one fewer. A set
// is a number, with a bit for each candidate.
pub fn search(candidates: [Candidate], body: Body, bursts: [Burst]) -> Order {
  require candidates.size <= most_bursts

  paces = candidates.map(candidate => Pace(bursts[candidate.job.burst], body))
  start = candidates.map(candidate => candidate.job.earliest).min() else 0
  var best = Order { positions: [], lateness: 0, load: Load.idle_at(start) }
  var orders_of = List.filled(1 << candidates.size, List<Order>())
  orders_of[0].push(best)

  for set in 0..orders_of.size {
    for order in replace(edit orders_of[set], []) {
      frames = order.positions.sum(at => bursts[candidates[at].job.burst].frame_count())
      for at, candidate in candidates {
        if order.positions.has(at) { continue }
        if frames + bursts[candidate.job.burst].frame_count() > body.card_frames() { continue }
        longer = order.followed_by(at, candidate, paces[at], body) else continue
        keep_if_useful(edit orders_of[set | (1 << at)], longer)
      }

      if order.score().beats(best.score()) { best = order }
    }
  }

  best
}

// Returns none if the candidate would miss its deadline.
fn Order.followed_by(self, at: Size, candidate: Candidate, pace: Pace, body: Body) -> Order? {
  load = pace.after(Load { ..@load, free_at: max(@load.free_at, candidate.job.earliest) })
  closes = load.free_at - body.frame_gap
  if closes > candidate.job.deadline { return none }
  lateness = @lateness + max(closes - candidate.allowed_end, 0)
  Order { positions: @positions + [at], lateness, load }
}

// Keeps just the orders of a set that no other is as good as.
fn keep_if_useful(edit orders: List<Order>, take order: Order) {
  if orders.any(other => other.is_as_good_as(order)) { return }
  orders.retain(other => not order.is_as_good_as(other))
  orders.push(order)
}

// Less lateness isn't enough, since a later order may free the camera or its buffer sooner.
fn Order.is_as_good_as(self, other: Order) -> Bool {
  @lateness <= other.lateness
    and @load.free_at <= other.load.free_at
    and @load.written_at <= other.load.written_at
}
