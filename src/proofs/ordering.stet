// Why `places_for` passes over no place that works.
part of ordering

spec fn works_at(place: Int, job: Job, jobs: [Job], body: Body, bursts: [Burst]) -> Bool {
  0 <= place <= jobs.size and timing.works(jobs[..place] + [job] + jobs[place..], body, bursts)
}

// What comes before these jobs has to close by this time, even if the buffer never fills.
spec fn last_close_before(jobs: [Job], body: Body, bursts: [Burst]) -> Seconds {
  next = jobs.first() else return 0
  burst = bursts.get(next.burst) else return 0
  latest = if jobs.size == 1 {
    next.deadline
  } else {
    min(next.deadline, last_close_before(jobs[1..], body, bursts))
  }

  latest - burst.planned_length(body) - body.frame_gap
}

proof fn closes_in_time_for_rest(jobs: [Job], count: Int, body: Body, bursts: [Burst]) {
  require timing.works(jobs, body, bursts) and 0 <= count < jobs.size
  decreases jobs.size - count
  claim timing.finish(jobs[..count], body, bursts) <= last_close_before(jobs[count..], body, bursts)

  if count + 1 < jobs.size { closes_in_time_for_rest(jobs, count + 1, body, bursts) }
}

proof fn working_place_has_time(place: Int, job: Job, jobs: [Job], body: Body, bursts: [Burst]) {
  require works_at(place, job, jobs, body, bursts)

  spec start = max(job.earliest, timing.after(jobs[..place], body, bursts).free_at)
  claim job.burst < bursts.size
  claim start + bursts[job.burst].planned_length(body) <= job.deadline
  claim if place < jobs.size {
    start + bursts[job.burst].planned_length(body) <= last_close_before(jobs[place..], body, bursts)
  }

  spec longer = jobs[..place] + [job] + jobs[place..]
  timing.each_needs_its_length(longer, place, body, bursts)
  if place < jobs.size { closes_in_time_for_rest(longer, place + 1, body, bursts) }
}
