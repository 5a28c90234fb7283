// When a burst should finish at a site, and the jobs that the fit may make of it. A burst's jobs
// all begin at the same time, and differ only in their deadlines.
import ./camera { Burst, Camera }
import ./light { due, lit_period }
import ./site { Site }
import ./timeline { Job, Slot }
import ./times { Seconds }

// When the burst would finish if nothing held it up.
pub fn planned_end(burst: Burst, camera: Camera, site: Site) -> Seconds {
  due(burst, site) + burst.length(camera.body)
}

// A burst that finishes after this is late.
pub fn allowed_end(burst: Burst, camera: Camera, site: Site) -> Seconds {
  planned_end(burst, camera, site) + burst.may_wait
}

// Returns the times between which the burst is in its light and on time. They may leave no room.
pub fn on_time_job(camera: Camera, site: Site, index: Size) -> Job? {
  burst = camera.bursts[index]
  lit = try lit_period(burst, camera.filter, site)
  Job {
    burst: index,
    earliest: max(lit.start, due(burst, site)),
    deadline: min(lit.end, allowed_end(burst, camera, site)),
  }
}

// Returns the widest times that the burst may be given. A required one has all of its light, since
// it's better late than left out, and an optional one has to be on time.
pub fn widest_job(camera: Camera, site: Site, index: Size) -> Job? {
  burst = camera.bursts[index]
  on_time = try on_time_job(camera, site, index)
  lit = try lit_period(burst, camera.filter, site)
  if burst.is_required() { Job { ..on_time, deadline: lit.end } } else { on_time }
}

// The slot's job, with no time to spare but what's left of the burst's own wait.
pub fn tight_job(slot: Slot, camera: Camera, site: Site) -> Job {
  limit = max(slot.closes, allowed_end(camera.bursts[slot.job.burst], camera, site))
  Job { ..slot.job, deadline: min(slot.job.deadline, limit) }
}
