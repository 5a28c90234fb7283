// Why the exact search's answer is the best way to take the required bursts.
part of required_fit

spec fn is_candidate(each: Candidate, camera: Camera, site: Site) -> Bool {
  has_all_its_light(each.paced.job, camera, site)
    and each.allowed_end == late_after(each.paced.job.burst, camera, site)
}

// The job is neither too long for its light, nor too large for the card.
spec fn may_fit_alone(job: Job, camera: Camera, site: Site) -> Bool {
  has_all_its_light(job, camera, site)
    and job.earliest + camera.bursts[job.burst].planned_length(camera.body) <= job.deadline
    and timing.frames_of(job, camera.bursts) <= camera.body.card_frames()
}

spec fn positions_of(jobs: [Job], candidates: [Candidate]) -> [Size] {
  require candidates.size <= best_order.most_bursts
  claim result.size == jobs.size

  jobs.map(job => candidates.find_where(each => each.paced.job == job) else 0)
}

proof fn lateness_agrees(order: [Size], candidates: [Candidate], camera: Camera, site: Site) {
  require every at in order { at < candidates.size }
  require every each in candidates { is_candidate(each, camera, site) }
  claim best_order.lateness_of(order, candidates, camera.body, camera.bursts)
    == total_lateness(best_order.jobs_at(order, candidates), camera, site)

  if order.size > 0 {
    spec start = order[..order.size - 1]
    lateness_agrees(start, candidates, camera, site)
  }
}

// A way to take required bursts is an order of the candidates, since it can't have any others.
proof fn every_way_is_searched(way: [Job], candidates: [Candidate], camera: Camera, site: Site) {
  require is_a_way(way, camera, site) and candidates.size <= best_order.most_bursts
  require every each in candidates { is_candidate(each, camera, site) }
  require every job: Job {
    if may_fit_alone(job, camera, site) {
      any each in candidates { each.paced.job == job }
    }
  }

  spec order = positions_of(way, candidates)
  claim best_order.is_possible(order, candidates, camera.body, camera.bursts)
  claim best_order.lateness_of(order, candidates, camera.body, camera.bursts)
    == total_lateness(way, camera, site)

  prove every at in 0..way.size { may_fit_alone(way[at], camera, site) } by {
    // A job that works among others has the time and the room that it needs alone.
    timing.each_needs_its_length(way, at, camera.body, camera.bursts)
  }

  prove best_order.jobs_at(order, candidates) == way
  lateness_agrees(order, candidates, camera, site)
}

proof fn slots_give_lateness(draft: Draft, count: Size, camera: Camera, site: Site) {
  require is_fitted(draft, camera, site) and count <= draft.jobs.size
  claim total_lateness(draft.jobs[..count], camera, site) == draft.layout.slots[..count].sum(
    slot => max(slot.closes - late_after(slot.job.burst, camera, site), 0)
  )

  if count > 0 { slots_give_lateness(draft, count - 1, camera, site) }
}

// If the way had a place for one more burst, there would be a longer one.
proof fn longest_way_has_no_place(index: Size, way: [Job], camera: Camera, site: Site) {
  require is_a_way(way, camera, site) and way.size <= best_order.most_bursts
  require every rival: List<Job> {
    if is_a_way(rival, camera, site) { rival.size <= way.size }
  }

  require index < camera.bursts.size and camera.bursts[index].is_required()
  claim had_its_chance(index, way, camera, site)
}
