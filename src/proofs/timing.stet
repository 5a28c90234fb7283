// Lemmas about the times of frames and jobs.
part of timing

pub proof fn more_frames_take_longer(
  start: Progress,
  fewer: Int,
  more: Int,
  burst: Burst,
  body: Body,
) {
  require fewer <= more
  claim start.after_frames(fewer, burst, body).free_at
    <= start.after_frames(more, burst, body).free_at
}

pub proof fn deadlines_move_no_shot(jobs: [Job], changed: [Job], body: Body, bursts: [Burst]) {
  require changed.size == jobs.size
  require every at, job in jobs {
    changed[at].burst == job.burst and changed[at].earliest == job.earliest
  }

  claim total_frames(changed, bursts) == total_frames(jobs, bursts)
  claim every count in 0..=jobs.size {
    after(changed[..count], body, bursts) == after(jobs[..count], body, bursts)
  }

  if jobs.size > 0 {
    deadlines_move_no_shot(jobs[..jobs.size - 1], changed[..jobs.size - 1], body, bursts)
  }
}

pub proof fn one_more_job(jobs: [Job], job: Job, body: Body, bursts: [Burst]) {
  claim after(jobs + [job], body, bursts) == after(jobs, body, bursts).after_job(job, body, bursts)
  claim total_frames(jobs + [job], bursts) == total_frames(jobs, bursts) + frames_of(job, bursts)
  claim works(jobs + [job], body, bursts)
    == (works(jobs, body, bursts)
      and job.burst < bursts.size
      and total_frames(jobs + [job], bursts) <= body.card_frames()
      and finish(jobs + [job], body, bursts) <= job.deadline)
}

pub proof fn sooner_stays_sooner(
  one: Progress,
  other: Progress,
  job: Job,
  body: Body,
  bursts: [Burst],
) {
  require one.is_no_later_than(other)
  claim one.after_job(job, body, bursts).is_no_later_than(other.after_job(job, body, bursts))

  if bursts.get(job.burst) is some(burst) {
    frames_stay_sooner(
      one.waiting_until(job.earliest),
      other.waiting_until(job.earliest),
      frames_of(job, bursts),
      burst,
      body,
    )
  }
}

proof fn frames_stay_sooner(one: Progress, other: Progress, count: Int, burst: Burst, body: Body) {
  require one.is_no_later_than(other)
  claim one.after_frames(count, burst, body)
    .is_no_later_than(other.after_frames(count, burst, body))
}

pub proof fn each_needs_its_length(jobs: [Job], at: Int, body: Body, bursts: [Burst]) {
  require works(jobs, body, bursts) and 0 <= at < jobs.size

  spec job = jobs[at]
  spec start = max(job.earliest, after(jobs[..at], body, bursts).free_at)
  claim start + bursts[job.burst].planned_length(body) <= finish(jobs[..at + 1], body, bursts)
  claim frames_of(job, bursts) <= body.card_frames()
}

// The card keeps up with even the shortest exposure, so no frame waits for the buffer.
spec fn is_unhindered(quick: Body, body: Body) -> Bool {
  quick.frame_gap == body.frame_gap
    and quick.card_frames() >= body.card_frames()
    and quick.write_time() == 0.001
    and quick.buffer_frames() >= 2
}

pub proof fn fewer_jobs_take_no_longer(
  jobs: [Job],
  is_kept: fn(Job) -> Bool,
  body: Body,
  quick: Body,
  bursts: [Burst],
) {
  require works(jobs, body, bursts) and is_unhindered(quick, body)
  decreases jobs.size

  spec kept = jobs.filter(is_kept)
  claim works(kept, quick, bursts) and total_frames(kept, bursts) <= total_frames(jobs, bursts)
  claim after(kept, quick, bursts).free_at <= after(jobs, body, bursts).free_at
  claim after(kept, quick, bursts).written_at <= after(kept, quick, bursts).free_at + 0.001

  if jobs.last() is some(last) {
    spec start = jobs[..jobs.size - 1]
    prove jobs == start + [last]
    one_more_job(start, last, body, bursts)
    fewer_jobs_take_no_longer(start, is_kept, body, quick, bursts)
    if is_kept(last) {
      one_more_job(start.filter(is_kept), last, quick, bursts)
      spec ready = after(start.filter(is_kept), quick, bursts).waiting_until(last.earliest)
      unhindered_frames_keep_to_plan(
        ready,
        frames_of(last, bursts),
        bursts[last.burst],
        body,
        quick,
      )
    }
  }
}

// An order that works on the quick body works on this one, unless a frame waits for room.
pub proof fn only_waits_for_room_cost_time(jobs: [Job], body: Body, quick: Body, bursts: [Burst]) {
  require works(jobs, quick, bursts) and quick.frame_gap == body.frame_gap
  require total_frames(jobs, bursts) <= body.card_frames()
  decreases jobs.size
  claim waits_for_room(jobs, body, bursts)
    or works(jobs, body, bursts) and finish(jobs, body, bursts) <= finish(jobs, quick, bursts)

  if jobs.size > 0 {
    only_waits_for_room_cost_time(jobs[..jobs.size - 1], body, quick, bursts)
  }
}

proof fn unhindered_frames_keep_to_plan(
  start: Progress,
  count: Int,
  burst: Burst,
  body: Body,
  quick: Body,
) {
  require is_unhindered(quick, body) and start.written_at <= start.free_at + 0.001

  spec end = start.after_frames(count, burst, quick)
  claim end.free_at == start.free_at + burst.time_for(count, body)
    and end.written_at <= end.free_at + 0.001

  if count > 0 {
    unhindered_frames_keep_to_plan(start, count - 1, burst, body, quick)
  }
}

pub proof fn going_ahead_works(jobs: [Job], from: Int, to: Int, body: Body, bursts: [Burst]) {
  require works(jobs, body, bursts) and could_go_ahead(jobs, from, to, body, bursts)

  spec moved = moved_up(jobs, from, to)
  claim works(moved, body, bursts) and is_permutation(moved, jobs)

  prove is_permutation(moved, jobs)
}

// The job at `over` is done before the one at `from` may begin, so going ahead of it puts it off.
pub proof fn cannot_pass_what_is_over(
  jobs: [Job],
  from: Int,
  to: Int,
  over: Int,
  body: Body,
  bursts: [Burst],
) {
  require 0 <= to <= over < from < jobs.size and every job in jobs { job.burst < bursts.size }
  require after(jobs[..over + 1], body, bursts).free_at <= jobs[from].earliest
  claim not could_go_ahead(jobs, from, to, body, bursts)

  spec moved = moved_up(jobs, from, to)
  prove moved[to] == jobs[from]
  never_free_sooner(moved, to + 1, over + 2, body, bursts)
  prove not is_not_put_off(over + 1, jobs, from, to, body, bursts)
}

proof fn never_free_sooner(jobs: [Job], fewer: Int, more: Int, body: Body, bursts: [Burst]) {
  require 0 <= fewer <= more <= jobs.size
  claim after(jobs[..fewer], body, bursts).free_at <= after(jobs[..more], body, bursts).free_at

  if fewer < more { never_free_sooner(jobs, fewer, more - 1, body, bursts) }
}
