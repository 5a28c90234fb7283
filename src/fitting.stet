// Fits one camera's bursts to a site. Each stage keeps all the bursts that the one before it took.
//
// 1. `required_fit` settles the required bursts, as if there were no others. It starts from
//    `quick_fit`'s answer. With up to eight, `best_order` then considers every order. With more,
//    `any_order` looks for one that has them all on time, and `making_room` tries any left out.
// 2. `deadlines` holds each of them to its wait, or to the lateness that it has by then.
// 3. `making_room` tries the optional bursts, from the most valued down.
// 4. `going_ahead` ends the waits that all this moving has left needless.
//
// `ordering` is how the quick fit and `making_room` add one burst to a draft. It looks for a place
// in the present order, and then moves one other burst. The quick fit stops there, and
// `making_room` has it go on to `any_order`.
import ./camera { Camera }
import ./deadlines
import ./fit_rules {
  had_its_chance, has_every_required, has_its_wait, is_a_way, is_fitted, is_no_worse, suits,
}
import ./going_ahead
import ./making_room { add_each_that_fits, chance_stays_had }
import ./ordering { Draft }
import ./precedence { optional_best_first }
import ./required_fit { fit_required }
import ./site { Site }
import ./timeline { Job }
import ./timing

pub fn fit(camera: Camera, site: Site) -> Draft {
  // It's a sound layout for this camera's body, and no burst is taken twice.
  claim is_fitted(result, camera, site)

  // Every shot is tied to its own moment, in its own light, and clear of the filter changes.
  claim every shot in result.layout.timeline.shots {
    suits(camera.bursts[shot.job.burst], camera, site, shot.opens, shot.closes)
  }

  // No optional burst costs a required one its place, makes it late, or makes a late one later.
  claim every alone in fit_required(camera, site).layout.slots {
    any slot in result.layout.slots { is_no_worse(slot, alone, camera, site) }
  }

  // With up to eight required bursts, none is left out when there's a way to take them all.
  claim if camera.bursts.count(burst => burst.is_required()) <= 8 {
    every way: List<Job> {
      if is_a_way(way, camera, site) and has_every_required(way, camera) {
        has_every_required(result.jobs, camera)
      }
    }
  }

  // No optional burst is dropped for a less valued one, or for no reason, or because a better one
  // wasn't asked to wait.
  claim every job in result.jobs { has_its_wait(job, camera, site) }
  claim every index, burst in camera.bursts {
    if not burst.is_required() { had_its_chance(index, result.jobs, camera, site) }
  }

  // No burst waits when it could go ahead of others and finish sooner, with none of them later.
  claim timing.has_no_needless_wait(result.jobs, camera.body, camera.bursts)

  required = fit_required(camera, site)
  var draft = deadlines.tightened(required, camera, site)
  optional = optional_best_first(camera)
  add_each_that_fits(edit draft, optional, camera, site)

  // This comes last, so that it has no say in which bursts are taken.
  spec queued = draft.jobs
  draft = going_ahead.without_needless_waits(draft, camera.bursts)
  prove every job in queued { draft.jobs.has(job) }
  prove every job in draft.jobs { queued.has(job) }
  prove every tried in optional { had_its_chance(tried, draft.jobs, camera, site) } by {
    chance_stays_had(tried, queued, draft.jobs, camera, site)
  }

  prove every alone in required.layout.slots {
    any slot in draft.layout.slots { is_no_worse(slot, alone, camera, site) }
  } by {
    deadlines.tight_job_is_no_worse(alone, draft, camera, site)
  }

  prove every job in required.jobs { draft.has_burst(job.burst) }
  prove every way: List<Job> {
    if is_a_way(way, camera, site)
        and way.size <= required.jobs.size
        and has_every_required(way, camera) {
      has_every_required(required.jobs, camera)
    }
  } by {
    as_many_are_all(required.jobs, way, camera, site)
  }

  draft
}

proof fn as_many_are_all(jobs: [Job], way: [Job], camera: Camera, site: Site) {
  require jobs.all_distinct(job => job.burst)
  require every job in jobs {
    job.burst < camera.bursts.size and camera.bursts[job.burst].is_required()
  }

  require is_a_way(way, camera, site) and has_every_required(way, camera) and way.size <= jobs.size
  claim has_every_required(jobs, camera)

  pigeonhole(jobs, job => job.burst, way.map(job => job.burst))
}
