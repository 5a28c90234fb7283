// Looks for an order in which a camera can take all of its jobs, however many there are. Unlike
// best_order.stet, it settles for the first that works, and may give up.
import ./camera { Body, Burst }
import ./pace { Load, PacedJob, are_paced, jobs_of }
import ./timeline { Job }
import ./times { Seconds, long_ago }
import ./timing

// The search gives up after this many dead ends. It's a count and not a time, so that the same plan
// always gets the same script.
const most_dead_ends = 2000

// For each list of bursts that were left to take, the loads after which no order of them worked.
type DeadEnds { loads: Map<List<Size>, List<Load>> = Map(), count: Int = 0 }

fn DeadEnds.rule_out(self, left: [Size], load: Load) -> Bool {
  @loads.get(left) is some(failed) and failed.any(other => other.is_no_later_than(load))
}

fn DeadEnds.add(edit self, left: [Size], load: Load) {
  @loads.get_or_insert(left, []).push(load)
  @count += 1
}

// Returns the jobs in an order that works, which keeps to the given one for as long as it can.
pub fn find(jobs: [Job], body: Body, bursts: [Burst]) -> List<Job>? {
  require every job in jobs { job.burst < bursts.size }
  claim if result is some(order) {
    is_permutation(order, jobs) and timing.works(order, body, bursts)
  }

  if jobs.sum(job => bursts[job.burst].frame_count()) > body.card_frames() { return none }
  if is_overbooked(jobs, body, bursts) { return none }

  waiting = jobs.map(job => PacedJob(job, body, bursts))
  prove jobs_of(waiting) == jobs
  var dead_ends = DeadEnds {}
  complete([], Load.idle_at(long_ago), waiting, edit dead_ends, body, bursts)
}

// Returns whether the jobs that fall within some period need more shooting or writing than it has
// time for. An overbooked camera would otherwise search in vain for every burst that it leaves out.
fn is_overbooked(jobs: [Job], body: Body, bursts: [Burst]) -> Bool {
  (write_time, buffer_frames) = (body.write_time(), body.buffer_frames())
  by_deadline = jobs.sorted_by(job => job.deadline)
  lengths = by_deadline.map(job => bursts[job.burst].length(body))
  for start in jobs.map(job => job.earliest) {
    var shooting = -body.frame_gap, frames = 0
    for at, job in by_deadline {
      if job.earliest < start { continue }
      shooting += body.frame_gap + lengths[at]
      frames += bursts[job.burst].frame_count()
      writing = write_time * (frames - buffer_frames)
      if start + max(shooting, writing) > job.deadline { return true }
    }
  }

  false
}

// Puts the waiting jobs after those that are done, which have left the camera with this load.
fn complete(
  done: [Job],
  load: Load,
  waiting: [PacedJob],
  edit dead_ends: DeadEnds,
  body: Body,
  bursts: [Burst],
) -> List<Job>? {
  proved require timing.works(done, body, bursts)
    and load.progress() == timing.after(done, body, bursts)
  proved require are_paced(waiting, body, bursts)
  proved require timing.total_frames(done, bursts) + timing.total_frames(jobs_of(waiting), bursts)
    <= body.card_frames()
  claim if result is some(order) {
    is_permutation(order, done + jobs_of(waiting)) and timing.works(order, body, bursts)
  }

  if waiting.is_empty() { return copy done }
  left = waiting.map(each => each.job.burst)
  if dead_ends.rule_out(left, load) { return none }

  for place in worth_taking_next(load, waiting, body) {
    var rest = copy waiting
    next = rest.remove(place)
    prove jobs_of(rest) == jobs_of(waiting).without(place)
    proof timing.one_more_job(done, next.job, body, bursts)
    found = complete(done + [next.job], next.after(load), rest, edit dead_ends, body, bursts)
    if found is not none or dead_ends.count >= most_dead_ends { return found }
  }

  dead_ends.add(left, load)
  none
}

// Returns the places of the waiting jobs that are worth trying next.
fn worth_taking_next(load: Load, waiting: [PacedJob], body: Body) -> List<Size> {
  claim every place in result {
    place < waiting.size
      and waiting[place].after(load).closed_at(body) <= waiting[place].job.deadline
  }

  var idle_at = Seconds.units(Int.max_value())
  for each in waiting {
    next = each.after(load)

    // A job that's too late if it goes next would be too late at any place after that.
    if next.closed_at(body) > each.job.deadline { return [] }
    idle_at = min(idle_at, max(next.free_at, next.written_at))
  }

  // If one job can be over and on the card before another may begin, it may as well go first.
  var places = List<Size>()
  for place, each in waiting {
    if each.job.earliest < idle_at { places.push(place) }
  }

  places
}
