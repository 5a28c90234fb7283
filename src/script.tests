import ./camera { Body }
import ./every_order
import ./helpers {
  Few, Setup, burst, crowded_camera, filter, quick_body, required, site_with, usual_body, whole,
}
import ./site { Totality }
import ./times { plain_text }
import ./wording

fn cameras() -> List<Camera> {
  bursts = [burst("Corona", :beginning, 0, 30), burst("Last", :end, -10, 10, :required)]
  [
    Camera { name: "Tele", body: quick_body, filter, bursts },
    Camera { name: "Wide", body: quick_body, bursts: [burst("Sky", :middle, 0, 2)] },
  ]
}

test "the cameras' cues are merged in order of time" {
  cues = Script.new(cameras(), site_with(120)).cues
  expect cues.map(cue => cue.start) == [-15, 0, 60, 110, 130]
  expect cues.map(cue => cue.camera) == [0, 0, 1, 0, 0]
}

test "a site gets a verdict for each camera" {
  expect Script.new(cameras(), site_with(120)).total_tally().verdict() == :keeps_up

  short = Script.new(cameras(), site_with(30))
  expect short.camera_tally(0) == Tally { shots: 10, dropped: 1, problems: 0 }
  expect short.camera_tally(1).verdict() == :keeps_up and short.total_tally().verdict() == :trimmed
  expect Script.new(cameras(), site_with(9)).camera_tally(0).verdict() == :fails_here
}

test "a late filter change fails the site" {
  slow = Camera { name: "Tele", body: quick_body, filter: Filter { ..filter, on_at: 30 } }
  expect Script.new([slow], site_with(120)).total_tally().problems == 1
}

test "every burst has one row, and every filter that comes off goes back on" (setup: Setup) {
  camera = setup.camera()
  cues = Script.new([camera], setup.site()).cues
  for index in 0..camera.bursts.size {
    expect cues.count(cue => cue.action is :burst(other, _) and other == index) == 1
  }

  reminders = cues.filter(cue => cue.action is :replace_filter(_))
  expect reminders.size == cues.count(cue => cue.action is :remove_filter(_))
}

const roomy_body = Body { ..usual_body, frame_gap: 0 }

// Returns each row's name, start and status, and then the site's summary.
fn rows(bursts: [Burst], totality: Totality, body: Body = roomy_body) -> List<Text> {
  camera = Camera { name: "Tele", body, bursts }
  script = Script.new([camera], site_with(totality))
  var lines = script.cues.map(cue => {
    start = if cue.is_scheduled() { plain_text(cue.start) } else { "--" }
    "{wording.title(cue, camera)} {start} {wording.status(cue)}"
  })

  lines.push(wording.summary(script.total_tally()))
  lines
}

fn crowded() -> List<Burst> {
  [required("A", 10, 7, 20), required("B", 14, 10, 0), required("C", 28, 10, 0)]
}

test "a required burst isn't left out so that another can be on time" {
  expect rows(crowded(), 40)
    == ["A 10 ok", "B 17 LATE: overlap", "C 28 ok", "FAILS: 27 shots, 1 problem"]
}

// Six required pictures of the partial eclipse, which are over long before totality.
fn partial_phases() -> List<Burst> {
  List.filled_by(6, at => Burst {
    ..required("Partial", whole(at * 600 - 3600), 1, 0),
    light: :filter_off,
  })
}

test "pictures of the partial eclipse don't cost a required burst its place in totality" {
  expect rows(partial_phases() + crowded(), 40)[6..]
    == ["A 10 ok", "B 17 LATE: overlap", "C 28 ok", "FAILS: 33 shots, 1 problem"]
}

test "pictures of the partial eclipse don't make a site fail where all can be on time" {
  tight = [
    required("A", 11, 5, 0),
    required("B", 3, 8, 15),
    required("C", 7, 3, 10),
    required("D", 15, 7, 5),
  ]

  expect rows(partial_phases() + tight, 120)[6..]
    == ["B 3 ok", "A 11 ok", "C 16 +9s overlap", "D 19 +4s overlap", "Keeps up: 29 shots"]
}

test "optional bursts are fitted around the order that takes every required one" {
  optional = [
    burst("D", :beginning, 17, 5, :optional(9)),
    burst("E", :beginning, 0, 5, :optional(1)),
  ]
  expect rows(crowded() + optional, 40) == [
    "E 0 ok",
    "A 10 ok",
    "B 17 LATE: overlap",
    "D -- dropped: overlap",
    "C 28 ok",
    "FAILS: 32 shots, 1 burst dropped, 1 problem",
  ]
}

test "no burst is made late for one that no order can take" {
  expect rows(crowded(), 36)
    == ["B 14 ok", "A 24 +14s overlap", "C -- BLOCKED: sun is out", "FAILS: 17 shots, 1 problem"]
}

test "two required bursts are late if that makes room for all four" {
  bursts = [
    required("A", 5, 10, 0),
    required("B", 10, 6, 0),
    required("C", 18, 8, 20),
    required("D", 27, 8, 0),
  ]
  expect rows(bursts, 40) == [
    "A 5 ok",
    "B 15 LATE: overlap",
    "C 21 +3s overlap",
    "D 29 LATE: overlap",
    "FAILS: 32 shots, 2 problems",
  ]
}

test "of the orders that take every required burst, the least late is used" {
  bursts = [
    required("A", 27, 3, 0),
    required("B", 19, 8, 10),
    required("C", 5, 10, 20),
    required("D", 12, 9, 2),
  ]
  expect rows(bursts, each(40, 60)) == [
    "C 5 ok",
    "D 15 LATE: overlap",
    "A 27 ok",
    "B 30 LATE: overlap",
    "FAILS: 30 shots, 2 problems",
  ]
}

test "the least late order still waits for room in the buffer" {
  expect rows(crowded(), 50, Body { ..roomy_body, buffer_mb: 90, write_mb_per_second: 20 }) == [
    "A 10 +1s buffer full",
    "B 18.5 LATE: buffer full",
    "C 33.5 LATE: buffer full",
    "FAILS: 27 shots, 2 problems",
  ]
}

test "a blocked burst is said to be impossible just when that's known" (seed: u64, pairs: Few) {
  camera = crowded_camera(seed, pairs * 2)
  site = site_with(24)
  for cue in Script.new([camera], site).cues {
    :burst(index, _) = cue.action else continue
    if not wording.status(cue).starts_with("BLOCKED") { continue }

    (taken_alone, _) = every_order.best(Camera { ..camera, bursts: [camera.bursts[index]] }, site)
    is_known = pairs * 2 <= 8 or taken_alone == 0
    line = wording.explanation(cue, camera) else panic("a burst has one")
    expect line.contains("can't be taken") == is_known
    expect line.contains("no place was found") == not is_known
  }
}
