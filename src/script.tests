import ./helpers { Setup, burst, filter, quick_body, site_with }

fn cameras() -> List<Camera> {
  bursts = [burst("Corona", :beginning, 0, 30), burst("Last", :end, -10, 10, :required)]
  [
    Camera { name: "Tele", body: quick_body, filter, bursts },
    Camera { name: "Wide", body: quick_body, bursts: [burst("Sky", :middle, 0, 2)] },
  ]
}

test "the cameras' cues are merged in order of time" {
  cues = Script.new(cameras(), site_with(120)).cues
  expect cues.map(cue => cue.start) == [-15, 0, 60, 110, 130]
  expect cues.map(cue => cue.camera) == [0, 0, 1, 0, 0]
}

test "a site gets a verdict for each camera" {
  expect Script.new(cameras(), site_with(120)).total_tally().verdict() == :keeps_up

  short = Script.new(cameras(), site_with(30))
  expect short.camera_tally(0) == Tally { shots: 10, dropped: 1, problems: 0 }
  expect short.camera_tally(1).verdict() == :keeps_up and short.total_tally().verdict() == :trimmed
  expect Script.new(cameras(), site_with(9)).camera_tally(0).verdict() == :fails_here
}

test "a late filter change fails the site" {
  slow = Camera { name: "Tele", body: quick_body, filter: Filter { ..filter, on_at: 30 } }
  expect Script.new([slow], site_with(120)).total_tally().problems == 1
}

test "every burst has one row, and every filter that comes off goes back on" (setup: Setup) {
  camera = setup.camera()
  cues = Script.new([camera], setup.site()).cues
  for index in 0..camera.bursts.size {
    expect cues.count(cue => cue.action is :burst(other, _) and other == index) == 1
  }

  reminders = cues.filter(cue => cue.action is :replace_filter(_))
  expect reminders.size == cues.count(cue => cue.action is :remove_filter(_))
}
