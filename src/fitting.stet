// Fits one camera's bursts to a site. The required ones go in first, and then the others from the
// most valued down. Once a burst is in, it stays in.
import ./best_order { Candidate, Score }
import ./burst_times { allowed_end, on_time_job, tight_job, widest_job }
import ./camera { Burst, Camera }
import ./deadlines
import ./fit_rules {
  had_its_chance, has_all_its_light, has_all_its_time, has_every_required, has_its_wait, is_a_way,
  is_fair, is_fitted, is_no_worse, late_after, may_displace, shuts_out, stands_up_to, suits,
  total_lateness,
}
import ./going_ahead
import ./making_room { add_each_that_fits, chance_stays_had }
import ./ordering { Draft }
import ./pace { PacedJob }
import ./precedence { optional_best_first, required_by_urgency }
import ./quick_fit { fit_quickly }
import ./site { Site }
import ./timeline { Job, Shot, Slot }
import ./times { Seconds }
import ./timing

part proofs/fitting

// Returns whether the camera has few enough required bursts for every order to be considered.
pub fn is_exact(camera: Camera) -> Bool {
  camera.bursts.count(burst => burst.is_required()) <= best_order.most_bursts
}

// Fits the required bursts as if the camera had no others. The quick fit stands unless an order is
// found that beats it.
pub fn fit_required(camera: Camera, site: Site) -> Draft {
  claim is_fitted(result, camera, site)
  claim every job in result.jobs { camera.bursts[job.burst].is_required() }

  // However many there are, one is only left out if others that are taken shut it out, even when
  // they may all be as late as their light allows.
  claim is_a_way(result.jobs, camera, site)
  claim every index, burst in camera.bursts {
    if burst.is_required() { had_its_chance(index, result.jobs, camera, site) }
  }

  // With up to eight, no order takes more of them, or as many with less lateness.
  claim if camera.bursts.count(burst => burst.is_required()) <= 8 {
    every rival: List<Job> {
      if is_a_way(rival, camera, site) { stands_up_to(result.jobs, rival, camera, site) }
    }
  }

  if not is_exact(camera) { return fit_many(camera, site) }

  quick = fit_quickly(camera, site)
  (jobs, best_score) = best_jobs(camera, site)
  is_beaten = best_score.beats(score(quick, camera, site))
  chosen = if is_beaten { Draft.of_working(jobs, camera.body, camera.bursts) } else { quick }
  prove every index, burst in camera.bursts {
    if burst.is_required() { had_its_chance(index, chosen.jobs, camera, site) }
  } by {
    longest_way_has_no_place(index, chosen.jobs, camera, site)
  }

  chosen
}

// Fits more required bursts than the exact search can. It looks for an order that has them all on
// time, and failing that, for room for each that the quick fit left out.
fn fit_many(camera: Camera, site: Site) -> Draft {
  claim is_fitted(result, camera, site) and is_a_way(result.jobs, camera, site)
  claim every index, burst in camera.bursts {
    if burst.is_required() { had_its_chance(index, result.jobs, camera, site) }
  }

  var draft = fit_quickly(camera, site)
  possible = possible_jobs(camera, site)
  if Score { taken: possible.size, lateness: 0 }.beats(score(draft, camera, site)) {
    if all_on_time(possible, camera, site) is some(punctual) { draft = punctual }
  }

  add_each_that_fits(edit draft, required_by_urgency(camera, site), camera, site)
  draft
}

fn all_on_time(possible: [Job], camera: Camera, site: Site) -> Draft? {
  proved require possible.all_distinct(job => job.burst)
  proved require every job in possible {
    is_fair(job, camera, site) and has_all_its_light(job, camera, site)
  }

  claim if result is some(draft) {
    is_fitted(draft, camera, site) and is_a_way(draft.jobs, camera, site)
  }

  jobs = possible.map(job => on_time_job(camera, site, job.burst) else panic("it has its light"))
  deadlines.widened(try Draft.of_any_order(jobs, camera.body, camera.bursts), camera, site)
}

fn best_jobs(camera: Camera, site: Site) -> (List<Job>, Score) {
  claim result.0.size <= best_order.most_bursts
  claim is_a_way(result.0, camera, site) and every job in result.0 { is_fair(job, camera, site) }
  claim result.1.taken == result.0.size
    and result.1.lateness == total_lateness(result.0, camera, site)
  claim every rival: List<Job> {
    if is_a_way(rival, camera, site) { stands_up_to(result.0, rival, camera, site) }
  }

  possible = possible_jobs(camera, site)
  candidates = possible.map(job => Candidate {
    paced: PacedJob(job, camera.body, camera.bursts),
    allowed_end: allowed_end(camera.bursts[job.burst], camera, site),
  })

  best = best_order.search(candidates, camera.body, camera.bursts)
  jobs = best.positions.map(at => candidates[at].paced.job)
  proof pigeonhole_in_range(best.positions, at => at, 0, candidates.size)
  prove jobs == best_order.jobs_at(best.positions, candidates)
  proof lateness_agrees(best.positions, candidates, camera, site)
  prove every rival: List<Job> {
    if is_a_way(rival, camera, site) { stands_up_to(jobs, rival, camera, site) }
  } by {
    every_way_is_searched(rival, candidates, camera, site)
  }

  (jobs, best.score())
}

// Returns a job for each required burst that might be taken, with all of its light.
fn possible_jobs(camera: Camera, site: Site) -> List<Job> {
  claim result.all_distinct(job => job.burst)
  claim every job in result {
    is_fair(job, camera, site) and has_all_its_light(job, camera, site)
  }

  claim every job: Job {
    if may_fit_alone(job, camera, site) { result.has(job) }
  }

  required = required_by_urgency(camera, site)
  var jobs = List<Job>()
  for done, index in required {
    invariant every job in jobs { required[..done].has(job.burst) }
    invariant every job: Job {
      if may_fit_alone(job, camera, site) and required[..done].has(job.burst) { jobs.has(job) }
    }

    if possible_job(camera, site, index) is some(job) { jobs.push(job) }
  }

  jobs
}

// Returns none if the burst is too long for its light or for the card, even with no others.
fn possible_job(camera: Camera, site: Site, index: Size) -> Job? {
  proved require index < camera.bursts.size and camera.bursts[index].is_required()
  claim if result is some(job) {
    job.burst == index and is_fair(job, camera, site) and has_all_its_light(job, camera, site)
  }

  claim every job: Job {
    if job.burst == index and may_fit_alone(job, camera, site) { result == job }
  }

  burst = camera.bursts[index]
  job = try widest_job(camera, site, index)
  if job.earliest + burst.length(camera.body) > job.deadline { return none }
  if burst.frame_count() > camera.body.card_frames() { return none }
  job
}

fn score(draft: Draft, camera: Camera, site: Site) -> Score {
  proved require is_fitted(draft, camera, site)
  claim result.taken == draft.jobs.size
    and result.lateness == total_lateness(draft.jobs, camera, site)

  // Each slot closes when the timing says, so their lateness adds up to the order's.
  proof slots_give_lateness(draft, draft.jobs.size, camera, site)
  lateness = draft.layout.slots.sum(slot => {
    max(slot.closes - allowed_end(camera.bursts[slot.job.burst], camera, site), 0)
  })

  Score { taken: draft.jobs.size, lateness }
}

pub fn fit(camera: Camera, site: Site) -> Draft {
  claim result.body() == camera.body and result.is_sound(camera.bursts)
  claim is_fitted(result, camera, site)

  // No burst is taken twice.
  claim result.has_no_repeats()

  // Every shot is tied to its own moment, in its own light, and clear of the filter changes.
  claim every shot in result.layout.timeline.shots {
    suits(camera.bursts[shot.job.burst], camera, site, shot.opens, shot.closes)
  }

  // No optional burst costs a required one its place, makes it late, or makes a late one later.
  claim every alone in fit_required(camera, site).layout.slots {
    any slot in result.layout.slots { is_no_worse(slot, alone, camera, site) }
  }

  // With up to eight required bursts, none is left out when there's a way to take them all.
  claim if camera.bursts.count(burst => burst.is_required()) <= 8 {
    every way: List<Job> {
      if is_a_way(way, camera, site) and has_every_required(way, camera) {
        has_every_required(result.jobs, camera)
      }
    }
  }

  // No optional burst is dropped for a less valued one, or for no reason, or because a better one
  // wasn't asked to wait.
  claim every job in result.jobs { has_its_wait(job, camera, site) }
  claim every index, burst in camera.bursts {
    if not burst.is_required() { had_its_chance(index, result.jobs, camera, site) }
  }

  // No burst waits when it could go ahead of others and finish sooner, with none of them later.
  claim timing.has_no_needless_wait(result.jobs, camera.body, camera.bursts)

  required = fit_required(camera, site)
  var draft = deadlines.tightened(required, camera, site)
  optional = optional_best_first(camera)
  add_each_that_fits(edit draft, optional, camera, site)

  // This comes last, so that it has no say in which bursts are taken.
  spec queued = draft.jobs
  draft = going_ahead.without_needless_waits(draft, camera.bursts)
  prove every job in queued { draft.jobs.has(job) }
  prove every job in draft.jobs { queued.has(job) }
  prove every tried in optional { had_its_chance(tried, draft.jobs, camera, site) } by {
    chance_stays_had(tried, queued, draft.jobs, camera, site)
  }

  prove every alone in required.layout.slots {
    any slot in draft.layout.slots { is_no_worse(slot, alone, camera, site) }
  } by {
    deadlines.tight_job_is_no_worse(alone, draft, camera, site)
  }

  prove every job in required.jobs { draft.has_burst(job.burst) }
  prove every way: List<Job> {
    if is_a_way(way, camera, site)
        and way.size <= required.jobs.size
        and has_every_required(way, camera) {
      has_every_required(required.jobs, camera)
    }
  } by {
    as_many_are_all(required.jobs, way, camera, site)
  }

  draft
}
