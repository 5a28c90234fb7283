// A job's deadline is how far it may be pushed to make room for the next one, so each stage of the
// fit sets its own. Changing one moves no shot.
//
// 1. The quick fit holds each required burst to its wait, or if it's late, to where it landed.
// 2. Its answer is `widened`, so that a search may make one later, if that takes another.
// 3. Once the required ones are settled, they're `tightened`, so that no optional one can.
import ./burst_times { tight_job, widest_job }
import ./camera { Camera }
import ./fit_rules { has_its_wait, is_a_way, is_fitted, is_no_worse }
import ./ordering { Draft }
import ./site { Site }
import ./timeline { Slot }
import ./timing

// Lets each of these required bursts run on until its light is gone.
pub fn widened(draft: Draft, camera: Camera, site: Site) -> Draft {
  proved require is_fitted(draft, camera, site)
  proved require every job in draft.jobs { camera.bursts[job.burst].is_required() }
  claim is_fitted(result, camera, site) and is_a_way(result.jobs, camera, site)

  jobs = draft.jobs.map(job => widest_job(camera, site, job.burst) else panic("it has its light"))
  proof timing.deadlines_move_no_shot(draft.jobs, jobs, camera.body, camera.bursts)
  Draft.of_working(jobs, camera.body, camera.bursts)
}

// Brings deadlines forward, so that no burst that's added to the result can add to any lateness.
pub fn tightened(draft: Draft, camera: Camera, site: Site) -> Draft {
  proved require is_fitted(draft, camera, site) and is_a_way(draft.jobs, camera, site)
  claim is_fitted(result, camera, site)
  claim every job in result.jobs {
    draft.has_burst(job.burst) and has_its_wait(job, camera, site)
  }

  claim every slot in draft.layout.slots { result.jobs.has(tight_job(slot, camera, site)) }

  jobs = draft.layout.slots.map(slot => tight_job(slot, camera, site))
  proof timing.deadlines_move_no_shot(draft.jobs, jobs, camera.body, camera.bursts)
  Draft.of_working(jobs, camera.body, camera.bursts)
}

pub proof fn tight_job_is_no_worse(alone: Slot, draft: Draft, camera: Camera, site: Site) {
  require draft.is_sound(camera.bursts) and alone.job.burst < camera.bursts.size
  require draft.jobs.has(tight_job(alone, camera, site))
  claim any slot in draft.layout.slots { is_no_worse(slot, alone, camera, site) }
}
