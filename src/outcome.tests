import random
import ./camera { Filter }
import ./fitting
import ./helpers {
  Few, Setup, burst, crowded_camera, filter, quick_body, required, site_with, slow_body, usual_plan,
  whole,
}

// Returns what becomes of the last of these bursts, in two minutes of totality.
fn last_outcome(bursts: [Burst], body: Body = quick_body, fitted: Filter? = filter) -> Outcome {
  camera = Camera { name: "Tele", body, filter: fitted, bursts }
  site = site_with(120)
  outcome_of(bursts.size - 1, fitting.fit(camera, site), camera, site)
}

test "an overlap names the other burst" {
  first = burst("First", :beginning, 0, 5, :required)
  far = burst("Far", :middle, 0, 5, :required)
  second = burst("Second", :beginning, 3, 2)
  delay = Delay { length: 2, cause: :overlap(1) }
  expect last_outcome([far, second]) is :on_time(_)
  expect last_outcome([far, first, second]) == :dropped(:overlap(1))
  expect last_outcome([far, first, Burst { ..second, may_wait: 2 }]) is :waits(_, held)
    and held == delay
  expect last_outcome([far, first, Burst { ..second, offset: 3, repeats: 3, priority: :required }])
      is :late(_, by_how)
    and by_how == delay
}

test "an overlap isn't blamed on a patient burst that was over long before" {
  patient = burst("Patient", :beginning, 0, 1, :required, may_wait: 100)
  corona = burst("Corona", :beginning, 51, 5, :required)
  expect last_outcome([patient, corona, burst("Lost", :beginning, 50, 3)]) == :dropped(:overlap(1))
}

test "a burst isn't blamed for taking the room that an equal one couldn't use" {
  bursts = [burst("Long", :beginning, 0, 5), burst("Later", :beginning, 2, 1)]
  body = Body { ..slow_body, card_gb: each(100, 0.05) }
  (camera, site) = (Camera { name: "Tele", body, bursts }, site_with(120))
  expect outcome_of(0, fitting.fit(camera, site), camera, site) == :dropped(:buffer_full)
}

test "a full buffer is told from an overlap" {
  long = burst("Long", :beginning, 0, 5)
  expect last_outcome([long], slow_body) == :dropped(:buffer_full)
  expect last_outcome([Burst { ..long, may_wait: 5 }], slow_body)
    is :waits(_, Delay { cause: :buffer_full, .. })

  first = burst("First", :beginning, 0, 3)
  expect last_outcome([first, burst("Next", :beginning, 3, 1)], slow_body) == :dropped(:buffer_full)
  expect last_outcome([first, burst("Same", :beginning, 2, 1)], slow_body) == :dropped(:overlap(0))
}

// Some order takes all of these, but the search misses it.
fn eleven_frames() -> List<Burst> {
  offsets = [37, 19, 20, 51, 47, 71, 15, 7, 1, 16, 5]
  lengths = [4, 15, 4, 15, 20, 2, 15, 20, 15, 1, 4]
  waits = [60, 10, 2, 2, 30, 60, 30, 60, 120, 2, 30]
  List.filled_by(
    11,
    at => required("Wish", whole(offsets[at]), 1, whole(waits[at]), :seconds(whole(lengths[at]))),
  )
}

test "eleven frames don't fill a buffer of twenty, so the one that's left out names a burst" {
  var camera = copy usual_plan(eleven_frames()).cameras[0]
  if each(false, true) {
    camera.body = Body { ..camera.body, buffer_mb: 1_000_000, write_mb_per_second: 1_000_000 }
  }

  site = site_with(120)
  draft = fitting.fit(camera, site)
  expect draft.jobs.size == 10
  expect outcome_of(3, draft, camera, site) is :blocked(:overlap(other), :not_found)
    and draft.jobs.any(job => job.burst == other)
}

test "a few long frames never blame the buffer, even if it fills long before totality" {
  rapid = Burst {
    ..required("Partial", -600, exposure: :one_over(500)),
    repeats: 36,
    light: :filter_on,
  }

  // The second would fill the buffer before the first, so it waits until that's over.
  partials = each(List<Burst>(), [rapid, Burst { ..rapid, offset: -611, may_wait: 100 }])
  for seed in 0..300 {
    var rng = random.new(u64(seed)), bursts = eleven_frames()
    for edit wish in bursts { wish.offset += Seconds.units(rng.below(600) - 300) }
    (camera, site) = (usual_plan(bursts + partials).cameras[0], site_with(120))
    draft = fitting.fit(camera, site)
    for index in 0..bursts.size {
      expect outcome_of(index, draft, camera, site) is not :blocked(:buffer_full, _)
    }
  }
}

test "a required burst that the card can't hold is blocked, and not dropped" {
  small = Body { ..quick_body, card_gb: 0.03 }
  expect last_outcome([burst("Long", :middle, 0, 4)], small) == :dropped(:card_full)
  expect last_outcome([burst("Long", :middle, 0, 4, :required)], small)
    == :blocked(:card_full, :impossible)
}

test "a burst that's left out for its light says what's wrong with it" {
  ring = Burst { ..burst("Ring", :beginning, -14, 2), light: :filter_off }
  partial = Burst { ..burst("Partial", :middle, 0, 1), light: :filter_on }
  expect last_outcome([burst("Early", :end, -130, 2)]) == :dropped(:outside_totality)
  expect last_outcome([burst("Long", :end, -1, 2, :required)])
    == :blocked(:outside_totality, :impossible)
  expect last_outcome([ring]) == :dropped(:filter_on)
  expect last_outcome([partial]) == :dropped(:filter_off)
  expect last_outcome([partial], fitted: none) == :dropped(:no_filter)
}

test "a filter that comes off too late holds up the corona" {
  corona = burst("Corona", :beginning, 0, 2, :required)
  outcome = last_outcome([corona], fitted: Filter { ..filter, off_at: -1 })
  expect outcome is :late(_, delay) and delay == Delay { length: 2, cause: :filter_on }
}

test "every burst has an outcome, and never blames itself" (setup: Setup) {
  camera = setup.camera()
  draft = fitting.fit(camera, setup.site())
  for index in 0..camera.bursts.size {
    obstacle = match outcome_of(index, draft, camera, setup.site()) {
      :on_time(_) => continue
      :waits(_, delay) | :late(_, delay) => delay.cause
      :dropped(reason) | :blocked(reason, _) => reason
    }

    if obstacle is :overlap(other) {
      expect other != index and draft.jobs.any(job => job.burst == other)
    }
  }
}

test "a burst that's left out is only blamed on better ones, by their shots" (
  seed: u64,
  required_count: Few,
) {
  (camera, site) = (crowded_camera(seed, required_count), site_with(30))
  draft = fitting.fit(camera, site)
  gap = camera.body.frame_gap
  for index, wish in camera.bursts {
    (:dropped(obstacle) | :blocked(obstacle, _)) =
      outcome_of(index, draft, camera, site) else continue
    better_shots = draft.layout.timeline.shots.filter(shot => {
      other = camera.bursts[shot.job.burst]
      other.is_required() or (other.rank(), index) > (wish.rank(), shot.job.burst)
    })

    if obstacle is :card_full {
      expect better_shots.size + wish.frame_count() > camera.body.card_frames()
    } else if obstacle is :overlap(other) {
      shots = better_shots.filter(shot => shot.job.burst == other)
      start = if wish.light is :totality { max(due(wish, site), 0) } else { due(wish, site) }
      expect shots.any(shot => shot.opens < start + wish.length(camera.body) + gap)
        and shots.any(shot => shot.closes + gap > start)
    }
  }
}
