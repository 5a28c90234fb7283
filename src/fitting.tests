import ./camera { Body, Burst }
import ./every_order { Demand }
import ./helpers {
  burst, crowded_camera, Few, filter, Setup, quick_body, site_with, slow_body, whole,
}
import ./site { Totality }
import ./timeline { Shot }
import ./times { Seconds }

// Returns each burst that's kept, with the time at which it begins.
fn kept(bursts: [Burst], totality: Totality = 120, body: Body = quick_body) -> Text {
  draft = fit(Camera { name: "Tele", body, filter, bursts }, site_with(totality))
  draft.layout.slots
    .map(slot => {
      "{bursts[slot.job.burst].name} {slot.opens.text().without_trailing_zeros()}"
    })
    .join(", ")
}

test "each burst follows its own moment from site to site" {
  bursts = [burst("A", :beginning, 2, 1), burst("B", :middle, -1, 1), burst("C", :end, -5, 1)]
  expect kept(bursts) == "A 2, B 59, C 115"
  expect kept(bursts, totality: 41) == "A 2, B 19.5, C 36"
}

test "a shorter totality drops the least valued" {
  bursts = [
    burst("Low", :beginning, 0, 20, :optional(2)),
    burst("High", :middle, -10, 20, :optional(8)),
    burst("Must", :end, -5, 5, :required),
  ]

  expect kept(bursts) == "Low 0, High 50, Must 115"
  expect kept(bursts, totality: 50) == "High 15, Must 45"
  expect kept(bursts, totality: 20) == "Must 15"
}

test "of two bursts that are valued the same, the one entered first is kept" {
  expect kept([burst("A", :beginning, 1, 5), burst("B", :beginning, 0, 5)]) == "A 1"
}

test "a burst isn't dropped, and a worse one kept, when two better ones can wait for it" {
  bursts = [
    burst("A", :beginning, 18, 3, :optional(9)),
    burst("B", :beginning, 7, 3, :optional(8), may_wait: 5),
    burst("C", :beginning, 14, 4, :optional(7), may_wait: 15),
    burst("D", :beginning, 5, 7, :optional(6)),
    burst("Low", :beginning, 5, 1, :optional(1)),
  ]

  expect kept(bursts) == "D 5, B 12, A 18, C 21"
}

test "a burst that would fill the buffer before a better one is dropped" {
  bursts = [
    burst("Low", :beginning, 0, 3, :optional(1)),
    burst("Must", :beginning, 4, 3, :required),
  ]
  expect kept(bursts) == "Low 0, Must 4"
  expect kept(bursts, body: slow_body) == "Must 4"
}

test "the card is saved for required bursts, even if they come last" {
  bursts = [burst("High", :beginning, 0, 2, :optional(9)), burst("Must", :end, -5, 2, :required)]
  expect kept(bursts, body: Body { ..quick_body, card_gb: 0.03 }) == "Must 115"
}

test "required bursts that overlap are both taken, and nothing makes the late one later" {
  bursts = [
    burst("A", :beginning, 0, 5, :required),
    burst("B", :beginning, 2, 5, :required),
    burst("High", :beginning, 5, 1, :optional(9)),
  ]

  expect kept(bursts) == "A 0, B 5"
}

test "an optional burst doesn't make a late one later, even if that one has been moved up" {
  body = Body { ..quick_body, frame_mb: 30, buffer_mb: 90, write_mb_per_second: 20 }
  required = [
    burst("A", :beginning, 15, 8, :required),
    burst("B", :beginning, 15, 6, :required, may_wait: 11),
    burst("C", :beginning, 12, 9, :required, may_wait: 29),
    burst("D", :beginning, 3, 9, :required, may_wait: 1),
  ]

  optional = burst("E", :beginning, 4, 1, may_wait: 11)
  expect kept(required + [optional], 56, body) == kept(required, 56, body)
}

test "a required burst isn't shut out just so that another can be on time" {
  ring = Burst { ..burst("Ring", :end, -6, 5, :required), light: :filter_off }
  expect kept([ring, burst("Last", :end, -4, 4, :required)]) == "Last 116, Ring 120"
}

test "a burst waits for its light if it may" {
  ring = Burst { ..burst("Ring", :beginning, -14, 2), light: :filter_off }
  expect kept([ring]) == ""
  expect kept([Burst { ..ring, may_wait: 2 }]) == "Ring -12"
}

test "no burst holds up the filter, however much it matters" {
  ring = Burst { ..burst("Ring", :end, 5, 5, :required), light: :filter_off }
  expect kept([ring]) == "Ring 125"
  expect kept([Burst { ..ring, repeats: 6 }]) == ""
}

test "a camera with no bursts has no shots" { expect kept([]) == "" }

// Plays the shots on a model of the camera, a second at a time. It shares no code with the fit.
fn expect_camera_keeps_up(setup: Setup, shots: [Shot]) {
  totality = setup.totality * 6
  var taken = 0, on_card = 0, seconds_written = 0, busy_until = -99
  for now in -20..400 {
    // Each exposure lasts a second, so all that were taken before now can be written.
    waiting = taken - on_card
    for shot in shots.filter(shot => shot.opens == whole(now)) {
      expect now >= busy_until and taken - on_card < setup.buffer_frames
      taken += 1
      busy_until = now + if setup.has_gap { 2 } else { 1 }

      light = setup.wishes[shot.job.burst].light
      if light is :totality { expect 0 <= now < totality }
      if setup.filter is some((off, on)) {
        back_on = max(totality + on, off + 3)
        expect not off <= now < off + 3 and not back_on <= now < back_on + 3
        expect (light is :filter_on) == not off <= now < back_on
      } else {
        expect light is not :filter_on
      }
    }

    if waiting > 0 { seconds_written += 1 }
    if seconds_written == setup.write_seconds { (on_card, seconds_written) = (on_card + 1, 0) }
  }

  expect on_card == shots.size and on_card <= setup.card_frames * 4
}

test "a model camera keeps up with every script" (setup: Setup) {
  draft = fit(setup.camera(), setup.site())
  expect_camera_keeps_up(setup, draft.layout.timeline.shots)
}

test "a burst is taken whole and once, or not at all" (setup: Setup) {
  camera = setup.camera()
  shots = fit(camera, setup.site()).layout.timeline.shots
  for index, wish in camera.bursts {
    count = shots.count(shot => shot.job.burst == index)
    expect count == 0 or count == wish.repeats
  }
}

test "taking away less valued bursts never changes which others are kept" (setup: Setup) {
  camera = setup.camera()
  all_jobs = fit(camera, setup.site()).jobs
  for cutoff in 1..=9 {
    better = List.filled_by(camera.bursts.size, index => index).filter(index => {
      camera.bursts[index].priority is not :optional(value) or value > cutoff
    })

    smaller = Camera { ..camera, bursts: better.map(index => camera.bursts[index]) }
    kept_alone = fit(smaller, setup.site()).jobs.map(job => better[job.burst])
    expect kept_alone.sorted() == better.filter(index => all_jobs.any(job => job.burst == index))
  }
}

// Expects as many required bursts as any order takes, and the least lateness of those that do.
fn expect_no_order_is_better(camera: Camera, site: Site) {
  var taken = 0, lateness: Seconds = 0
  for slot in fit(camera, site).layout.slots {
    wish = camera.bursts[slot.job.burst]
    if wish.is_required() {
      taken += 1
      lateness += every_order.lateness(wish, camera, site, slot.closes)
    }
  }

  expect (taken, lateness) == every_order.best(camera, site)
}

test "no order of required bursts beats the fit, whatever the light, the buffer and the card" (
  setup: Setup,
) {
  var camera = setup.camera()
  for index, edit wish in camera.bursts {
    wish.priority = if index < 6 { :required } else { :optional(5) }
  }

  expect_no_order_is_better(camera, setup.site())
}

test "no order of required bursts beats the fit on a crowded script" (
  seed: u64,
  required_count: Few,
) {
  expect_no_order_is_better(crowded_camera(seed, required_count), site_with(36))
}

test "no order of seven or eight required bursts beats the fit" {
  set_time_limit(120s)
  expect_no_order_is_better(crowded_camera(u64(each(0..8)), each(7, 8)), site_with(each(40, 60)))
}

// Returns the optional bursts that were dropped, though some order takes each with all the better
// ones that were kept, and makes no required one later than it had to be.
fn needless_drops(camera: Camera, site: Site) -> List<Size> {
  var demands = fit_required(camera, site).layout.slots.map(slot => {
    wish = camera.bursts[slot.job.burst]
    Demand { burst: wish, most_late: every_order.lateness(wish, camera, site, slot.closes) }
  })

  taken = fit(camera, site).jobs.map(job => job.burst)
  var needless = List<Size>()
  for value in reverse 1..=9 {
    for index, wish in camera.bursts {
      if wish.priority != :optional(value) { continue }
      with_it = demands + [Demand { burst: wish }]
      fits = every_order.can_meet(with_it, camera, site)
      if taken.has(index) {
        expect fits
        demands = with_it
      } else if fits {
        needless.push(index)
      }
    }
  }

  needless
}

fn with_optional(seed: Int, required: Int, optional: Int) -> Camera {
  var camera = crowded_camera(u64(seed), required + optional - 3)
  for index, edit wish in camera.bursts[required..] {
    if wish.is_required() { wish.priority = :optional(1 + (seed + index * 4) % 9) }
  }

  camera
}

test "an optional burst is kept if some order takes it with all the better ones" {
  (required, optional) = each((0, 3), (1, 3), (3, 3), (5, 3), (2, 6), (0, 8), (3, 9))
  for seed in 0..3000 {
    expect needless_drops(with_optional(seed, required, optional), site_with(60)) == []
  }
}

// Half of its bursts may wait for much of totality, so they're often moved to make room.
fn with_patient(seed: Int, required: Int, optional: Int) -> Camera {
  var camera = with_optional(seed, required, optional)
  for index, edit wish in camera.bursts {
    if (seed + index) % 2 == 0 { wish.may_wait += 30 }
  }

  camera
}

test "no burst waits when it could go ahead and finish sooner, with no other shot any later" {
  (required, optional) = each((0, 6), (3, 5), (6, 6), (10, 3))
  for seed in 0..1000 {
    (camera, site) = (with_patient(seed, required, optional), site_with(90))
    order = fit(camera, site).jobs.map(job => job.burst)
    expect not every_order.has_needless_wait(order, camera, site)
  }
}
