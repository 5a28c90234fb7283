// When a camera takes each frame of a list of jobs, if it takes it as soon as it can. Only claims
// use this. The timeline and the search's shortcut are each proved to give these times.
import ./camera { Body, Burst }
import ./timeline { Job }
import ./times { Seconds, long_ago }

part proofs/timing

// When the shutter may next open, and when the last frame will be on the card.
pub spec data Progress { free_at: Seconds, written_at: Seconds }

pub spec fn Progress.is_no_later_than(self, other: Progress) -> Bool {
  @free_at <= other.free_at and @written_at <= other.written_at
}

pub spec fn Progress.waiting_until(self, time: Seconds) -> Progress {
  Progress { free_at: max(@free_at, time), written_at: max(@written_at, time) }
}

// The buffer has room for a frame once the writing that's left would fill no more than the rest.
pub spec fn Progress.next_opening(self, body: Body) -> Seconds {
  max(@free_at, @written_at - body.write_time() * (body.buffer_frames() - 1))
}

pub spec fn Progress.after_frame(self, length: Seconds, body: Body) -> Progress {
  closes = @next_opening(body) + length
  Progress {
    free_at: closes + body.frame_gap,
    written_at: max(closes, @written_at) + body.write_time(),
  }
}

pub spec fn Progress.after_frames(self, count: Int, burst: Burst, body: Body) -> Progress {
  // No frame is quicker than planned.
  claim result.free_at >= @free_at + burst.time_for(count, body)
  claim result.free_at >= @free_at and result.written_at >= @written_at

  if count <= 0 { return self }
  length = burst.exposures[(count - 1) % burst.exposures.size].length()
  @after_frames(count - 1, burst, body).after_frame(length, body)
}

pub spec fn Progress.after_job(self, job: Job, body: Body, bursts: [Burst]) -> Progress {
  burst = bursts.get(job.burst) else return self
  @waiting_until(job.earliest).after_frames(frames_of(job, bursts), burst, body)
}

pub spec fn frames_of(job: Job, bursts: [Burst]) -> Int {
  burst = bursts.get(job.burst) else return 0
  burst.exposures.size * burst.repeats
}

pub spec fn after(jobs: [Job], body: Body, bursts: [Burst]) -> Progress {
  last = jobs.last() else return Progress { free_at: long_ago, written_at: long_ago }
  after(jobs[..jobs.size - 1], body, bursts).after_job(last, body, bursts)
}

// When the shutter closes on the last of these jobs.
pub spec fn finish(jobs: [Job], body: Body, bursts: [Burst]) -> Seconds {
  after(jobs, body, bursts).free_at - body.frame_gap
}

pub spec fn total_frames(jobs: [Job], bursts: [Burst]) -> Int {
  jobs.sum(job => frames_of(job, bursts))
}

// Taken in this order, every job meets its deadline, and the card holds them all.
pub spec fn works(jobs: [Job], body: Body, bursts: [Burst]) -> Bool {
  total_frames(jobs, bursts) <= body.card_frames() and every at, job in jobs {
    job.burst < bursts.size and finish(jobs[..at + 1], body, bursts) <= job.deadline
  }
}

// Some frame waits for room in the buffer, so its job takes longer than its exposures and gaps.
pub spec fn waits_for_room(jobs: [Job], body: Body, bursts: [Burst]) -> Bool {
  last = jobs.last() else return false
  burst = bursts.get(last.burst) else return false
  earlier = jobs[..jobs.size - 1]
  ready = max(after(earlier, body, bursts).free_at, last.earliest)
  finish(jobs, body, bursts) > ready + burst.planned_length(body)
    or waits_for_room(earlier, body, bursts)
}

// The order still works with this job at some place in it.
pub spec fn has_place_for(job: Job, jobs: [Job], body: Body, bursts: [Burst]) -> Bool {
  any place in 0..=jobs.size { works(jobs[..place] + [job] + jobs[place..], body, bursts) }
}

// The same jobs, but that the one at `from` goes ahead to `to`.
pub spec fn moved_up(jobs: [Job], from: Int, to: Int) -> [Job] {
  require 0 <= to < from < jobs.size

  jobs[..to] + [jobs[from]] + jobs[to..from] + jobs[from + 1..]
}

// The other job that this move leaves at `at` finishes no later than it did.
pub spec fn is_not_put_off(
  at: Int,
  jobs: [Job],
  from: Int,
  to: Int,
  body: Body,
  bursts: [Burst],
) -> Bool {
  require 0 <= to < from < jobs.size and to < at < jobs.size

  was_at = if at <= from { at - 1 } else { at }
  finish(moved_up(jobs, from, to)[..at + 1], body, bursts)
    <= finish(jobs[..was_at + 1], body, bursts)
}

// The job at `from` would finish sooner if it went ahead to `to`, and no other would finish later.
pub spec fn could_go_ahead(jobs: [Job], from: Int, to: Int, body: Body, bursts: [Burst]) -> Bool {
  0 <= to < from < jobs.size
    and finish(jobs[..to] + [jobs[from]], body, bursts) < finish(jobs[..from + 1], body, bursts)
    and every at in to + 1..jobs.size { is_not_put_off(at, jobs, from, to, body, bursts) }
}

pub spec fn has_no_needless_wait(jobs: [Job], body: Body, bursts: [Burst]) -> Bool {
  every from in 0..jobs.size {
    every to in 0..from { not could_go_ahead(jobs, from, to, body, bursts) }
  }
}
