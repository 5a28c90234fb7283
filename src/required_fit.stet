// Fits a camera's required bursts as if it had no others. The quick fit goes first, and stands
// unless a search beats it: the exact one for up to eight bursts, or the wider one for more.
import ./best_order { Candidate, Score }
import ./burst_times { allowed_end, on_time_job, widest_job }
import ./camera { Camera }
import ./deadlines
import ./fit_rules {
  had_its_chance, has_all_its_light, is_a_way, is_fair, is_fitted, late_after, stands_up_to,
  total_lateness,
}
import ./making_room { add_each_that_fits }
import ./ordering { Draft }
import ./pace { PacedJob }
import ./precedence { required_by_urgency }
import ./quick_fit { fit_quickly }
import ./site { Site }
import ./timeline { Job }
import ./timing

part proofs/required_fit

// Returns whether the camera has few enough required bursts for every order to be considered.
pub fn is_exact(camera: Camera) -> Bool {
  camera.bursts.count(burst => burst.is_required()) <= best_order.most_bursts
}

pub fn fit_required(camera: Camera, site: Site) -> Draft {
  claim is_fitted(result, camera, site)
  claim every job in result.jobs { camera.bursts[job.burst].is_required() }

  // However many there are, one is only left out if others that are taken shut it out, even when
  // they may all be as late as their light allows.
  claim is_a_way(result.jobs, camera, site)
  claim every index, burst in camera.bursts {
    if burst.is_required() { had_its_chance(index, result.jobs, camera, site) }
  }

  // With up to eight, no order takes more of them, or as many with less lateness.
  claim if camera.bursts.count(burst => burst.is_required()) <= 8 {
    every rival: List<Job> {
      if is_a_way(rival, camera, site) { stands_up_to(result.jobs, rival, camera, site) }
    }
  }

  if is_exact(camera) {
    fit_by_exact_search(camera, site)
  } else {
    fit_by_wider_search(camera, site)
  }
}

fn fit_by_exact_search(camera: Camera, site: Site) -> Draft {
  claim is_fitted(result, camera, site) and is_a_way(result.jobs, camera, site)
  claim every index, burst in camera.bursts {
    if burst.is_required() { had_its_chance(index, result.jobs, camera, site) }
  }

  claim every rival: List<Job> {
    if is_a_way(rival, camera, site) { stands_up_to(result.jobs, rival, camera, site) }
  }

  quick = fit_quickly(camera, site)
  (jobs, best_score) = best_jobs(camera, site)
  is_beaten = best_score.beats(score(quick, camera, site))
  chosen = if is_beaten { Draft.of_working(jobs, camera.body, camera.bursts) } else { quick }
  prove every index, burst in camera.bursts {
    if burst.is_required() { had_its_chance(index, chosen.jobs, camera, site) }
  } by {
    longest_way_has_no_place(index, chosen.jobs, camera, site)
  }

  chosen
}

fn best_jobs(camera: Camera, site: Site) -> (List<Job>, Score) {
  claim result.0.size <= best_order.most_bursts
  claim is_a_way(result.0, camera, site) and every job in result.0 { is_fair(job, camera, site) }
  claim result.1.taken == result.0.size
    and result.1.lateness == total_lateness(result.0, camera, site)
  claim every rival: List<Job> {
    if is_a_way(rival, camera, site) { stands_up_to(result.0, rival, camera, site) }
  }

  possible = possible_jobs(camera, site)
  candidates = possible.map(job => Candidate {
    paced: PacedJob(job, camera.body, camera.bursts),
    allowed_end: allowed_end(camera.bursts[job.burst], camera, site),
  })

  best = best_order.search(candidates, camera.body, camera.bursts)
  jobs = best.positions.map(at => candidates[at].paced.job)
  proof pigeonhole_in_range(best.positions, at => at, 0, candidates.size)
  prove jobs == best_order.jobs_at(best.positions, candidates)
  proof lateness_agrees(best.positions, candidates, camera, site)
  prove every rival: List<Job> {
    if is_a_way(rival, camera, site) { stands_up_to(jobs, rival, camera, site) }
  } by {
    every_way_is_searched(rival, candidates, camera, site)
  }

  (jobs, best.score())
}

// Looks for an order that has them all on time, and failing that, for room for each that the quick
// fit left out. It may miss either.
fn fit_by_wider_search(camera: Camera, site: Site) -> Draft {
  claim is_fitted(result, camera, site) and is_a_way(result.jobs, camera, site)
  claim every index, burst in camera.bursts {
    if burst.is_required() { had_its_chance(index, result.jobs, camera, site) }
  }

  var draft = fit_quickly(camera, site)
  possible = possible_jobs(camera, site)
  if Score { taken: possible.size, lateness: 0 }.beats(score(draft, camera, site)) {
    if all_on_time(possible, camera, site) is some(punctual) { draft = punctual }
  }

  add_each_that_fits(edit draft, required_by_urgency(camera, site), camera, site)
  draft
}

fn all_on_time(possible: [Job], camera: Camera, site: Site) -> Draft? {
  proved require possible.all_distinct(job => job.burst)
  proved require every job in possible {
    is_fair(job, camera, site) and has_all_its_light(job, camera, site)
  }

  claim if result is some(draft) {
    is_fitted(draft, camera, site) and is_a_way(draft.jobs, camera, site)
  }

  jobs = possible.map(job => on_time_job(camera, site, job.burst) else panic("it has its light"))
  deadlines.widened(try Draft.of_any_order(jobs, camera.body, camera.bursts), camera, site)
}

// Returns a job for each required burst that might be taken, with all of its light.
fn possible_jobs(camera: Camera, site: Site) -> List<Job> {
  claim result.all_distinct(job => job.burst)
  claim every job in result {
    is_fair(job, camera, site) and has_all_its_light(job, camera, site)
  }

  claim every job: Job {
    if may_fit_alone(job, camera, site) { result.has(job) }
  }

  required = required_by_urgency(camera, site)
  var jobs = List<Job>()
  for done, index in required {
    invariant every job in jobs { required[..done].has(job.burst) }
    invariant every job: Job {
      if may_fit_alone(job, camera, site) and required[..done].has(job.burst) { jobs.has(job) }
    }

    if possible_job(camera, site, index) is some(job) { jobs.push(job) }
  }

  jobs
}

// Returns none if the burst is too long for its light or for the card, even with no others.
fn possible_job(camera: Camera, site: Site, index: Size) -> Job? {
  proved require index < camera.bursts.size and camera.bursts[index].is_required()
  claim if result is some(job) {
    job.burst == index and is_fair(job, camera, site) and has_all_its_light(job, camera, site)
  }

  claim every job: Job {
    if job.burst == index and may_fit_alone(job, camera, site) { result == job }
  }

  burst = camera.bursts[index]
  job = try widest_job(camera, site, index)
  if job.earliest + burst.length(camera.body) > job.deadline { return none }
  if burst.frame_count() > camera.body.card_frames() { return none }
  job
}

fn score(draft: Draft, camera: Camera, site: Site) -> Score {
  proved require is_fitted(draft, camera, site)
  claim result.taken == draft.jobs.size
    and result.lateness == total_lateness(draft.jobs, camera, site)

  // Each slot closes when the timing says, so their lateness adds up to the order's.
  proof slots_give_lateness(draft, draft.jobs.size, camera, site)
  lateness = draft.layout.slots.sum(slot => {
    max(slot.closes - allowed_end(camera.bursts[slot.job.burst], camera, site), 0)
  })

  Score { taken: draft.jobs.size, lateness }
}
