import ./camera { Camera }
import ./helpers { burst, filter, quick_body, site_with }

fn two_cameras() -> Script {
  bursts = [
    burst("Corona", :middle, 0, 5),
    burst("Dropped", :end, 1, 1),
    burst("Blocked", :end, -1, 2, :required),
  ]

  tele = Camera { name: "Tele", body: quick_body, filter, bursts }
  Script.new([tele, Camera { name: "Wide", body: quick_body, filter }], site_with(120))
}

test "a rehearsal starts before the first cue, and says when each begins" {
  script = two_cameras()
  var rehearsal = Rehearsal.new(script)
  expect rehearsal.time == -25
  expect not rehearsal.advance(9999, script)
  expect rehearsal.advance(1, script)
  expect script.current(1, rehearsal.time)?.action == :remove_filter(none)
  expect not rehearsal.advance(3000, script)
  expect script.current(1, rehearsal.time) is none
}

test "a rehearsal can be paused and sped up, and stops at the end" {
  script = two_cameras()
  var rehearsal = Rehearsal.new(script)
  rehearsal.toggle_pause()
  _ = rehearsal.advance(5000, script)
  rehearsal.toggle_pause()
  rehearsal.next_speed()
  _ = rehearsal.advance(1000, script)
  expect rehearsal.time == -23
  _ = rehearsal.advance(1_000_000, script)
  expect rehearsal.time == 143 and rehearsal.is_over(script)
}

test "a rehearsal waits for all of a blocked burst's planned time, and not for a dropped one" {
  (too_late, end) = each(
    (burst("Dropped", :end, 100, 1), Seconds(130)),
    (burst("Blocked", :end, 100, 1, :required), Seconds(231)),
  )

  camera = Camera { name: "Tele", body: quick_body, bursts: [too_late] }
  expect end_time(Script.new([camera], site_with(120))) == end
}

test "skipping through a rehearsal visits every cue but the dropped ones" {
  script = two_cameras()
  var rehearsal = Rehearsal.new(script), forward = List<Seconds>(), back = List<Seconds>()
  for _ in 0..5 {
    rehearsal.skip_forward(script)
    forward.push(rehearsal.time)
  }

  for _ in 0..5 {
    rehearsal.skip_back(script)
    back.push(rehearsal.time)
  }

  expect forward == [-18, 57, 116, 127, 143] and back == [127, 116, 57, -18, -25]
}

test "each filter's reminder stays until it's confirmed, and returns after a rewind" {
  script = two_cameras()
  var rehearsal = Rehearsal.new(script)
  rehearsal.confirm_filter(script)  // It's too soon for this to count.
  _ = rehearsal.advance(1_000_000, script)
  expect rehearsal.reminders(script) == [0, 1]
  rehearsal.confirm_filter(script)
  expect rehearsal.reminders(script) == [1]

  rehearsal.skip_back(script)
  expect rehearsal.reminders(script).is_empty()
  _ = rehearsal.advance(3000, script)
  expect rehearsal.reminders(script) == [0, 1]
}
