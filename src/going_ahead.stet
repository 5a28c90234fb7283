// Ends needless waits. Making room for one burst can move another away, and leave those that were
// queued behind it waiting while the camera is idle.
import ./camera { Body, Burst }
import ./ordering { Draft }
import ./pace { Load, PacedJob, are_paced, jobs_of }
import ./timeline { Job }
import ./times { long_ago }
import ./timing { could_go_ahead, has_no_needless_wait, is_not_put_off, moved_up }

// Lets bursts go ahead of others, for as long as one can finish sooner with no other any later.
// Each move brings a finish forward and puts none back, so the moves come to an end.
pub fn without_needless_waits(draft: Draft, bursts: [Burst]) -> Draft {
  proved require draft.is_sound(bursts)
  claim result.body() == draft.body() and result.is_sound(bursts)
  claim is_permutation(result.jobs, draft.jobs)
  claim has_no_needless_wait(result.jobs, draft.body(), bursts)
  claim if has_no_needless_wait(draft.jobs, draft.body(), bursts) { result.jobs == draft.jobs }

  body = draft.body()
  var order = draft.jobs.map(job => PacedJob(job, body, bursts))
  while next_move(order, body, bursts) is some((from, to)) {
    invariant are_paced(order, body, bursts) and timing.works(jobs_of(order), body, bursts)
    invariant is_permutation(jobs_of(order), draft.jobs)
    invariant if has_no_needless_wait(draft.jobs, body, bursts) { jobs_of(order) == draft.jobs }

    spec before = jobs_of(order)
    order.insert(to, order.remove(from))
    prove jobs_of(order) == moved_up(before, from, to)
    proof timing.going_ahead_works(before, from, to, body, bursts)
  }

  Draft.of_working(order.map(each => each.job), body, bursts)
}

// Returns the place of the most valued burst that could go ahead, and the first that it could take.
fn next_move(order: [PacedJob], body: Body, bursts: [Burst]) -> (Size, Size)? {
  proved require are_paced(order, body, bursts)
  claim match result {
    some((from, to)) => could_go_ahead(jobs_of(order), from, to, body, bursts)
    none => has_no_needless_wait(jobs_of(order), body, bursts)
  }

  loads = loads_along(order, body, bursts)
  by_value =
    List.filled_by(order.size, at => at).sorted_by(at => -bursts[order[at].job.burst].rank())
  for done, from in by_value {
    invariant every tried in by_value[..done] {
      every to in 0..tried { not could_go_ahead(jobs_of(order), tried, to, body, bursts) }
    }

    if first_place_ahead(order, loads, from, body, bursts) is some(to) { return (from, to) }
  }

  none
}

spec fn are_loads_along(loads: [Load], jobs: [Job], body: Body, bursts: [Burst]) -> Bool {
  loads.size == jobs.size + 1
    and every count, load in loads { load.progress() == timing.after(jobs[..count], body, bursts) }
}

// Returns the camera's load before each job, and then after the last.
fn loads_along(order: [PacedJob], body: Body, bursts: [Burst]) -> List<Load> {
  proved require are_paced(order, body, bursts)
  claim are_loads_along(result, jobs_of(order), body, bursts)

  var loads: List<Load> = [Load.idle_at(long_ago)]
  for at, each in order {
    invariant are_loads_along(loads, jobs_of(order)[..at], body, bursts)

    loads.push(each.after(loads[at]))
  }

  loads
}

fn first_place_ahead(
  order: [PacedJob],
  loads: [Load],
  from: Size,
  body: Body,
  bursts: [Burst],
) -> Size? {
  spec jobs = jobs_of(order)
  proved require are_paced(order, body, bursts) and are_loads_along(loads, jobs, body, bursts)
  proved require from < order.size
  claim match result {
    some(to) => could_go_ahead(jobs, from, to, body, bursts)
    none => every to in 0..from { not could_go_ahead(jobs, from, to, body, bursts) }
  }

  // It would put off any job that's over before it may begin, so those places aren't tried.
  earliest = order[from].job.earliest
  var found: Size? = none
  for to in reverse 0..from {
    if loads[to + 1].free_at <= earliest {
      prove every place in 0..=to { not could_go_ahead(jobs, from, place, body, bursts) } by {
        timing.cannot_pass_what_is_over(jobs, from, place, to, body, bursts)
      }

      return found
    }

    if can_go_ahead(order, loads, from, to, body, bursts) { found = to }
  }

  found
}

fn can_go_ahead(
  order: [PacedJob],
  loads: [Load],
  from: Size,
  to: Size,
  body: Body,
  bursts: [Burst],
) -> Bool {
  spec jobs = jobs_of(order)
  proved require are_paced(order, body, bursts) and are_loads_along(loads, jobs, body, bursts)
  proved require to < from < order.size
  claim result == could_go_ahead(jobs, from, to, body, bursts)

  spec moved = moved_up(jobs, from, to)
  prove moved[..to + 1] == jobs[..to] + [jobs[from]]
  var load = order[from].after(loads[to])
  if load.free_at >= loads[from + 1].free_at { return false }
  for at in to + 1..order.size {
    invariant load.progress() == timing.after(moved[..at], body, bursts)
    invariant every done in to + 1..at { is_not_put_off(done, jobs, from, to, body, bursts) }

    was_at = if at <= from { at - 1 } else { at }
    load = order[was_at].after(load)
    prove load.progress() == timing.after(moved[..at + 1], body, bursts)
    prove is_not_put_off(at, jobs, from, to, body, bursts)
      == (load.free_at <= loads[was_at + 1].free_at)
    if load.free_at > loads[was_at + 1].free_at { return false }
  }

  true
}
