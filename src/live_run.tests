import ./camera { Camera, Filter }
import ./example
import ./helpers { burst, filter, quick_body, site_with, utc }
import ./site { Site }

fn center_line() -> Script { Script.new(example.plan().cameras, example.plan().sites[0]) }

test "a live run takes the earliest day whose script isn't yet an hour over" {
  script = center_line()
  expect LiveRun.new(script, utc("08:27:10"), 0).time == -36_000
  expect LiveRun.new(script, utc("19:29:26.999"), 0).time == 3736.999
  expect LiveRun.new(script, utc("19:29:27"), 0).time == 3737 - day
  expect LiveRun.new(script, utc("23:57:00"), -19_800).time == -10
  expect LiveRun.new(script, utc("04:27:00"), 50_400).time == -10
}

test "a live run's totality may have begun yesterday" {
  script = Script.new([], Site { name: "Ship", begins: day - 30, totality: 120 })
  expect LiveRun.new(script, utc("00:00:30"), 0).time == 60
}

test "a live run's script waits for a blocked burst until its cue, and not for a dropped one" {
  (too_late, end) = each(
    (burst("Dropped", :end, 100, 1), Seconds(120)),
    (burst("Blocked", :end, 100, 1, :required), Seconds(220)),
  )

  camera = Camera { name: "Tele", body: quick_body, bursts: [too_late] }
  expect over_at(Script.new([camera], site_with(120))) == end
}

test "a live run keeps to its day" {
  script = center_line()
  var run = LiveRun.new(script, utc("18:30:00"), 0)
  expect not run.follow(script, utc("18:30:00") + 48h, 0)
  expect run.time == 170 + day * 2
}

// The second camera's filter is due at 18:29:15, and the first's at 18:29:20.
fn two_filters() -> Script {
  first = Camera { name: "Tele", body: quick_body, filter }
  second = Camera { ..first, name: "Wide", filter: Filter { ..filter, on_at: 5 } }
  Script.new([first, second], site_with(120))
}

test "filters wait in the order that they fell due, whether or not the run had started" {
  script = two_filters()
  var run = LiveRun.new(script, utc(each("18:00:00", "18:29:15", "18:29:20")), 0)
  _ = run.follow(script, utc("18:30:00"), 0)
  expect run.reminders == [1, 0]
}

test "a reminder that returns goes behind one that was never confirmed" {
  script = two_filters()
  var run = LiveRun.new(script, utc("18:30:00"), 0)
  run.confirm_filter()
  expect not run.follow(script, utc("18:29:00"), 0)
  expect run.reminders == [0]
  expect run.follow(script, utc("18:30:00"), 0)
  expect run.reminders == [0, 1]
}
