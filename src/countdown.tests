import ./camera { Camera }
import ./helpers { burst, filter, quick_body, site_with }

fn two_cameras() -> Script {
  bursts = [
    burst("Corona", :middle, 0, 5),
    burst("Dropped", :end, 1, 1),
    burst("Blocked", :end, -1, 2, :required),
  ]

  tele = Camera { name: "Tele", body: quick_body, filter, bursts }
  Script.new([tele, Camera { name: "Wide", body: quick_body, filter }], site_with(120))
}

test "a rehearsal starts before the first cue, and says when each begins" {
  script = two_cameras()
  var countdown = Countdown.new(script)
  expect countdown.time == -25
  expect not countdown.advance(9999, script)
  expect countdown.advance(1, script)
  expect script.current(1, countdown.time)?.action == :remove_filter(none)
  expect not countdown.advance(3000, script)
  expect script.current(1, countdown.time) is none
}

test "a rehearsal can be paused and sped up, and stops at the end" {
  script = two_cameras()
  var countdown = Countdown.new(script)
  countdown.toggle_pause()
  _ = countdown.advance(5000, script)
  countdown.toggle_pause()
  countdown.next_speed()
  _ = countdown.advance(1000, script)
  expect countdown.time == -23
  _ = countdown.advance(1_000_000, script)
  expect countdown.time == 143 and countdown.is_over(script)
}

test "skipping through a rehearsal visits every cue but the dropped ones" {
  script = two_cameras()
  var countdown = Countdown.new(script), forward = List<Seconds>(), back = List<Seconds>()
  for _ in 0..5 {
    countdown.skip_forward(script)
    forward.push(countdown.time)
  }

  for _ in 0..5 {
    countdown.skip_back(script)
    back.push(countdown.time)
  }

  expect forward == [-18, 57, 116, 127, 143] and back == [127, 116, 57, -18, -25]
}

test "each filter's reminder stays until it's confirmed, and returns after a rewind" {
  script = two_cameras()
  var countdown = Countdown.new(script)
  countdown.confirm_filter(script)  // It's too soon for this to count.
  _ = countdown.advance(1_000_000, script)
  expect countdown.reminders(script) == [0, 1]
  countdown.confirm_filter(script)
  expect countdown.reminders(script) == [1]

  countdown.skip_back(script)
  expect countdown.reminders(script).is_empty()
  _ = countdown.advance(3000, script)
  expect countdown.reminders(script) == [0, 1]
}
