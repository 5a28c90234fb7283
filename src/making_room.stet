// Gives each of some bursts its chance to join a draft. The wider search for required bursts ends
// with this, and it's all that the optional ones get.
import ./burst_times { widest_job }
import ./camera { Camera }
import ./fit_rules { had_its_chance, has_all_its_time, is_fitted, may_displace }
import ./ordering { Draft }
import ./site { Site }
import ./timeline { Job }
import ./timing

// Tries the bursts in the order given, which is best first, and skips any that the draft has.
// Others may move to make room for one, but only within their deadlines, and none is taken out.
pub fn add_each_that_fits(edit draft: Draft, best_first: [Size], camera: Camera, site: Site) {
  proved require is_fitted(draft, camera, site)
  proved require every index in best_first {
    every job in draft.jobs { may_displace(job.burst, index, camera) }
  }

  proved require every later, index in best_first {
    every earlier in 0..later { may_displace(best_first[earlier], index, camera) }
  }

  claim is_fitted(draft, camera, site)
  claim every job in (old draft).jobs { draft.jobs.has(job) }
  claim every job in draft.jobs {
    (old draft).jobs.has(job) or best_first.has(job.burst) and has_all_its_time(job, camera, site)
  }

  claim every index in best_first { had_its_chance(index, draft.jobs, camera, site) }

  for done, index in best_first {
    invariant is_fitted(draft, camera, site)
    invariant every job in (old draft).jobs { draft.jobs.has(job) }
    invariant every job in draft.jobs {
      (old draft).jobs.has(job)
        or best_first[..done].has(job.burst) and has_all_its_time(job, camera, site)
    }

    // A burst that was shut out stays so, since the ones in its way are never taken out.
    invariant every tried in best_first[..done] { had_its_chance(tried, draft.jobs, camera, site) }

    if draft.jobs.any(job => job.burst == index) { continue }
    spec before = draft.jobs
    prove every job in before { may_displace(job.burst, index, camera) }
    add_if_possible(edit draft, camera, site, index)
    prove every tried in best_first[..done] { had_its_chance(tried, draft.jobs, camera, site) } by {
      chance_stays_had(tried, before, draft.jobs, camera, site)
    }
  }
}

// Adds the burst at any time that it may be given, if an order is found that has room for it.
fn add_if_possible(edit draft: Draft, camera: Camera, site: Site, index: Size) {
  proved require is_fitted(draft, camera, site) and not draft.has_burst(index)
  claim is_fitted(draft, camera, site)
  claim every job in (old draft).jobs { draft.jobs.has(job) }
  claim every job in draft.jobs {
    (old draft).jobs.has(job) or job.burst == index and has_all_its_time(job, camera, site)
  }

  claim draft.has_burst(index)
    or draft == old draft and every job: Job {
      if job.burst == index and has_all_its_time(job, camera, site) {
        not timing.has_place_for(job, draft.jobs, camera.body, camera.bursts)
      }
    }

  job = widest_job(camera, site, index) else return
  draft = draft.adding_in_any_order(job, camera.bursts) else return
}

pub proof fn chance_stays_had(index: Size, taken: [Job], more: [Job], camera: Camera, site: Site) {
  require had_its_chance(index, taken, camera, site) and every job in taken { more.has(job) }
  claim had_its_chance(index, more, camera, site)
}
