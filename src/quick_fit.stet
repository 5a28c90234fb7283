// A first fit of a camera's required bursts, which adds them one at a time.
import ./burst_times { on_time_job, widest_job }
import ./camera { Camera }
import ./deadlines
import ./fit_rules { is_a_way, is_fitted }
import ./ordering { Draft }
import ./precedence { required_by_urgency }
import ./site { Site }

// Fits any number of required bursts, but may miss an order that takes more or is less late.
pub fn fit_quickly(camera: Camera, site: Site) -> Draft {
  claim is_fitted(result, camera, site) and is_a_way(result.jobs, camera, site)

  by_urgency = required_by_urgency(camera, site)
  draft = fit_in_turn(by_urgency, camera, site)
  if draft.jobs.size == by_urgency.size { return deadlines.widened(draft, camera, site) }

  // Those that were shut out may fit if they go first, at the cost of making others late.
  shut_out_first = by_urgency.sorted_by(index => draft.jobs.any(job => job.burst == index))
  second_try = fit_in_turn(shut_out_first, camera, site)
  better = if second_try.jobs.size > draft.jobs.size { second_try } else { draft }
  deadlines.widened(better, camera, site)
}

// Adds as many of these required bursts as it can on time, and then the others late.
fn fit_in_turn(required: [Size], camera: Camera, site: Site) -> Draft {
  proved require required.all_distinct(index => index)
  proved require every index in required {
    index < camera.bursts.size and camera.bursts[index].is_required()
  }

  claim is_fitted(result, camera, site)
  claim every job in result.jobs { camera.bursts[job.burst].is_required() }

  var draft = Draft.empty(camera.body), left_over = List<Size>()
  for done, index in required {
    invariant is_fitted(draft, camera, site) and left_over.all_distinct(each => each)
    invariant every job in draft.jobs {
      required[..done].has(job.burst) and not left_over.has(job.burst)
    }

    invariant every each in left_over { required[..done].has(each) }

    if not add_on_time(edit draft, camera, site, index) { left_over.push(index) }
  }

  for done, index in left_over {
    invariant every job in draft.jobs {
      required.has(job.burst) and not left_over[done..].has(job.burst)
    }

    add_late(edit draft, camera, site, index)
  }

  draft
}

// Returns whether the burst was added.
fn add_on_time(edit draft: Draft, camera: Camera, site: Site, index: Size) -> Bool {
  proved require is_fitted(draft, camera, site) and not draft.has_burst(index)
  claim is_fitted(draft, camera, site)
  claim if result { draft.has_burst(index) } else { draft == old draft }
  claim every job in (old draft).jobs { draft.jobs.has(job) }
  claim every job in draft.jobs { job.burst == index or (old draft).jobs.has(job) }

  job = on_time_job(camera, site, index) else return false
  draft = draft.adding_with_one_move(job, camera.bursts) else return false
  true
}

// Adds a required burst at any time while its light lasts. Its deadline is then brought forward to
// when it finishes, so that the rest of this quick fit can't make it later still.
fn add_late(edit draft: Draft, camera: Camera, site: Site, index: Size) {
  proved require is_fitted(draft, camera, site) and not draft.has_burst(index)
  require camera.bursts[index].is_required()
  claim is_fitted(draft, camera, site)
  claim every job in draft.jobs { job.burst == index or (old draft).jobs.has(job) }

  patient = widest_job(camera, site, index) else return
  var late = draft.adding_with_one_move(patient, camera.bursts) else return
  late.bring_deadline_forward(patient, camera.bursts)
  draft = late
}
