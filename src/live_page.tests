import clock { FakeClock }
import ./camera { Burst, Camera, Filter }
import ./desk { Desk, ctrl_l, ctrl_z, desk_with, erase, escape, left, right }
import ./example
import ./helpers { Near, filter, quick_body, required, site_with, usual_filter, usual_plan, utc }
import ./plan { Plan }
import ./site { Name, Site }
import ./wording

with Clock = FakeClock { frozen: true }

fn set_clock(reading: Str) { Clock.ms = utc(reading).ms() }

fn live_with(take plan: Plan, reading: Str, offset: Str = "0") -> Desk {
  set_clock(reading)
  var desk = desk_with(plan)
  desk.press("l{offset}\r")
  desk
}

fn live_at(reading: Str, offset: Str = "0") -> Desk { live_with(example.plan(), reading, offset) }

// The computer's clock is set, or the computer wakes, and it's read at the next tick.
fn Desk.jump_to(edit self, reading: Str) {
  set_clock(reading)
  @wait(tick)
}

fn Desk.take_bell(edit self) -> Bool { replace(edit @app.wants_bell, false) }

// Lets time pass, and returns what UTC read at each bell.
fn Desk.bells_during(edit self, time: Duration) -> List<Text> {
  var bells = List<Text>()
  for _ in 0..time.ms() / 100 {
    Clock.ms += 100
    @wait(100ms)
    if @take_bell() { bells.push("{Clock.now()}"[11..21]) }
  }

  bells
}

fn Desk.has_banner(self) -> Bool { @shows("PUT THE FILTER BACK") }

test "the live form shows the verdict, and the site's clock while the entry is valid" {
  set_clock("23:57:00")
  var desk = desk_with(example.plan())
  desk.press("{each("1", "2", "3")}l")
  expect desk.shows("Go live at Center line") and desk.shows("│ Keeps up: 135 shots")
  expect not desk.shows("Site's clock")
  desk.press("-5:30")
  expect desk.shows("Site's clock 18:27:00.0") and desk.session.next_timeout() == tick
  desk.jump_to("23:57:01.5")
  expect desk.shows("Site's clock 18:27:01.5")
  desk.press("0")
  expect not desk.shows("Site's clock")
}

test "Escape in the live form changes nothing, and with no site there's no such form" {
  var desk = desk_with(each(example.plan(), Plan {}))
  before = copy desk.app.plan()
  desk.press("l")
  expect desk.shows("Go live") == not before.sites.is_empty()
  desk.press("+2{escape}")
  expect desk.app.mode is :browsing and desk.app.plan() == before
}

test "a mistake in the live form saves and starts nothing" {
  desk = live_at("18:27:00", each("", "+2:60", "+5.5", "-14:00:01"))
  expect desk.shows("Check Ahead of UTC.") and not desk.shows("LIVE")
  expect desk.app.plan() == example.plan()
}

test "the live form stops asking for a check once the entry is right" {
  var desk = live_at("18:27:00", "x")
  desk.press(erase)
  expect desk.shows("Check Ahead of UTC.")
  desk.press("0")
  expect desk.shows("Site's clock 18:27:00.0") and not desk.shows("Check")
  desk.press("\r")
  expect desk.shows("LIVE at Center line")
}

test "a run keeps the site's time, whichever of a rehearsal's keys are pressed" {
  var desk = live_at("16:26:30", "+2")
  expect desk.shows("LIVE at Center line") and not desk.shows("Rehearsal") and desk.shows("UTC+2")
  expect desk.shows("18:26:30.0") and desk.shows("0:40.0 until the sun disappears")
  expect desk.shows("in 0:16.0 Tele Last crescent")
  before = desk.frame.text()
  for key in [" ", "s", "r", left, right, "l", "2", "a", "d"] {
    desk.press(key)
    desk.wait(tick)
    expect desk.frame.text() == before
  }

  expect desk.bells_during(17s) == ["16:26:46.0"]
}

test "a live run shows hours for times of an hour or more, and every reading fits" {
  (start, reading, next_cue) = each(
    ("08:27:10", "10:00:00.0 until the sun disappears", "in 9:59:36.0 Tele Last crescent"),
    ("19:29:27", "22:57:43.0 until the sun disappears", "in 22:57:19.0 Tele Last crescent"),
    ("17:27:10.001", "1:00:00.0 until the sun disappears", "in 59:36.0 Tele Last crescent"),
    ("17:27:10.1", "59:59.9 until the sun disappears", "in 59:35.9 Tele Last crescent"),
    ("18:17:10.1", "9:59.9 until the sun disappears", "in 9:35.9 Tele Last crescent"),
  )

  desk = live_at(start)
  expect desk.shows("█ {reading}") and desk.shows(next_cue) and not desk.has_banner()
}

test "a live run that starts within an hour of its script has its filter waiting, and never ends" {
  var desk = live_at("19:29:26")
  expect desk.shows("1:00:12.0 since the sun returned") and desk.shows("FILTER BACK: Tele.")
  desk.jump_to("19:30:26")
  expect desk.shows("1:01:12.0 since the sun returned") and desk.shows("FILTER BACK: Tele.")
}

// It has 4000 where 1/4000 was meant, so it lasts 22 hours.
const mistyped = Burst {
  ..required("Diamond ring", -3, exposure: :seconds(4000)),
  repeats: 20,
  light: :filter_off,
}

fn live_with_corona(other: Burst, reading: Str) -> Desk {
  live_with(usual_plan([other, required("Corona", 10, exposure: :one_over(125))]), reading)
}

test "a blocked burst that would last 22 hours doesn't put a run on yesterday" {
  desk = live_with_corona(mistyped, "08:00:00")
  expect desk.shows("2:00:00.0 until the sun disappears") and not desk.has_banner()
  for cue in ["FILTER OFF", "Diamond ring BLOCKED", "Corona", "FILTER ON"] {
    expect desk.shows("Tele {cue}")
  }

  expect live_with_corona(mistyped, "11:02:00").shows("1:00:00.0 since the sun returned")
  expect live_with_corona(mistyped, "11:03:00").shows("22:57:00.0 until the sun disappears")
}

test "a 22-hour burst that's taken keeps a live run on its day only until 13 hours after C2" {
  partial = Burst { ..mistyped, name: "Partial", anchor: :end, offset: 60, light: :filter_on }
  (start, reading) = each(
    ("08:00:00", "2:00:00.0 until the sun disappears"),
    ("22:59:00", "12:57:00.0 since the sun returned"),
    ("23:01:00", "10:59:00.0 until the sun disappears"),
  )

  desk = live_with_corona(partial, start)
  expect desk.shows(reading) and desk.shows("Keeps up: 21 shots")
}

test "a run can be read even if the computer's clock goes back to 1970" {
  var desk = live_at("18:00:00")
  Clock.ms = 0
  desk.wait(tick)
  expect desk.shows("504786:27:10.0 until the sun disappears")
  expect desk.shows("in 504786:26:46.0 Tele Last crescent")
}

test "a run that starts late is silent until its next cue, and rings once on waking" {
  var desk = live_at("18:28:00")
  expect desk.shows("1:14.0 of totality left")
  expect desk.bells_during(6s) == ["18:28:05.0"]
  desk.jump_to("18:29:40")
  expect desk.shows("0:26.0 since the sun returned") and desk.shows("FILTER BACK: Tele.")
  expect desk.take_bell()
  expect desk.bells_during(7s) == ["18:29:42.0", "18:29:44.0", "18:29:46.0"]
  desk.press("\r")
  expect not desk.has_banner() and desk.bells_during(5s).is_empty()

  desk.press(escape)
  desk.press("yl\r")
  expect desk.shows("FILTER BACK: Tele.") and not desk.take_bell()
}

test "setting the clock back leaves the banner up, and its cue brings it back" {
  var desk = live_at("18:29:24")
  desk.jump_to("18:29:20")
  expect desk.shows("0:06.0 since the sun returned") and desk.has_banner()
  desk.press("\r")
  expect desk.bells_during(2900ms).is_empty() and not desk.has_banner()
  expect desk.bells_during(100ms) == ["18:29:23.0"] and desk.has_banner()
}

test "Enter before a filter is due confirms nothing" {
  var desk = live_at("18:29:22.9")
  desk.press("\r")
  desk.jump_to("18:29:23")
  expect desk.has_banner()
}

test "a site that fails can be run, and each of its filters takes an Enter" {
  first = Camera { name: "A", body: quick_body, filter: usual_filter }
  second = Camera { ..first, name: "B", filter: Filter { ..usual_filter, changed_by: " Me " } }
  var desk = desk_with(Plan { sites: [site_with(120)], cameras: [first, second] })
  expect desk.frame.text().count("CLASH") == 4
  set_clock("18:29:19.9")
  desk.press("l")
  expect desk.shows("│ FAILS: 0 shots, 4 problems")
  desk.press("0\r")
  expect desk.shows("LIVE at Ridge") and not desk.has_banner()
  desk.jump_to("18:29:20")
  for waiting in ["A, B", "B"] {
    expect desk.shows("PUT THE FILTER BACK: {waiting}.")
    desk.press("\r")
  }

  expect not desk.has_banner()
}

test "plus and minus move the time and the site's offset, and nothing else in the plan" {
  var desk = live_at("18:27:00", "-0:00:01.5"), expected = example.plan()
  expect desk.shows("18:26:58.5") and desk.shows("UTC-0:00:01.5")
  desk.press("+++")
  expect desk.shows("18:26:58.8") and desk.shows("UTC-0:00:01.2")
  expected.sites[0].utc_offset = -1.2
  expect desk.app.plan() == expected
  desk.press("-")
  expect desk.shows("18:26:58.7") and desk.shows("UTC-0:00:01.3")
}

test "plus and minus keep a live run's offset within its limits" {
  (offset, key) = each(("+14", "+"), ("-14", "-"), ("+13:59:59.95", "+"))
  var desk = live_at("04:27:00", offset)
  before = desk.frame.text()
  desk.press(key)
  expect desk.frame.text() == before and desk.shows("UTC{offset}")
}

test "a step of the offset can pass a cue, and pass it again" {
  var desk = live_at("18:29:22.9")
  for _ in 0..2 {
    desk.press("+")
    expect desk.take_bell() and desk.has_banner()
    desk.press("-")
    expect not desk.take_bell() and desk.has_banner()
    desk.press("\r")
    expect not desk.has_banner()
  }
}

test "a live run goes on under the question about leaving, and Enter only dismisses that" {
  var desk = live_at("18:29:21")
  desk.press("q")
  expect desk.bells_during(4s) == ["18:29:23.0", "18:29:25.0"]
  expect desk.shows("FILTER BACK: Tele.") and desk.shows("0:11.0 since the sun returned")
  expect desk.shows("Stop the live run and quit? Press y, or any other key to carry on.")
  desk.press("\r")
  expect desk.has_banner() and not desk.shows("Press y")
  desk.press(escape)
  expect desk.shows("Leave the live run?")
  desk.press("y")
  expect desk.shows("1/3 ▶ Center line") and not desk.session.has_quit()
}

test "any key but y only dismisses the question about leaving a live run" {
  var desk = live_at("18:29:24")
  before = desk.frame.text()
  desk.press(each("q", escape))
  desk.press(
    each("n", "Y", "q", escape, "\r", "+", "-", " ", "\t", left, ctrl_z, ctrl_l, "{escape}y")
  )
  expect desk.frame.text() == before

  desk.press("y")
  expect desk.frame.text() == before and not desk.session.has_quit()
}

test "q and then y quits a live run" {
  var desk = live_at("18:00:00")
  desk.press("q")
  expect not desk.session.has_quit()
  desk.press("y")
  expect desk.session.has_quit()
}

test "a live run has its banner, its time, a failed save and its question all in view" {
  count = each(1..=12)
  cameras = List.filled_by(count, at => Camera {
    name: Name("{"x".repeat(16)}#{at}#"),
    body: quick_body,
    filter,
  })

  var desk = live_with(Plan { sites: [site_with(120)], cameras }, "19:29:14")
  desk.app.save_problem = "the disk is full"
  desk.press("q")
  for camera in cameras { expect desk.shows(camera.name) }
  expect desk.shows("1:00:04.0 since the sun returned") and desk.shows("UTC+0")
  expect desk.shows("NOT SAVED") and desk.shows("any other key to carry on.")
}

test "a run calls each of the table's cues at its time, and no dropped burst" {
  var desk = desk_with(example.plan())
  set_clock("18:27:00")
  desk.press("{left}l0\r")
  script = desk.app.fitted.scripts[2]
  cameras = example.plan().cameras
  dropped = script.cues.filter(cue => not cue.is_scheduled())
  expect dropped.size == 4
  for cue in dropped {
    desk.jump_to(times.exact_clock_text(script.site.clock_at(cue.start - 0.001)))
    expect not desk.shows(wording.title(cue, cameras[cue.camera]))
  }

  for cue in script.cues {
    desk.jump_to(times.exact_clock_text(script.site.clock_at(cue.start - 0.001)))
    _ = desk.take_bell()
    desk.jump_to(times.exact_clock_text(script.site.clock_at(cue.start)))
    expect desk.take_bell() == script.cues.any(it => it.start == cue.start and it.is_scheduled())
  }
}

type Step = set_to(Near) | enter | plus | minus | ask | other_key

test "whatever the clock and the keys do, a run agrees with a plain model" (
  start: Near,
  steps: List<Step>,
) {
  cameras = [("A", Seconds(0)), ("B", Seconds(0)), ("C", Seconds(-0.5))].map(((name, on_at)) => {
    Camera { name: Name(name), body: quick_body, filter: Filter { ..filter, on_at } }
  })

  // The model counts tenths of a second from C3, which is at 18:29:10.
  due = [("C", -5), ("A", 0), ("B", 0)]
  var clock: Int = start, offset = 0, is_asking = false
  var waiting = due.filter(cue => cue.1 <= start).map(cue => cue.0)
  var plan = Plan { sites: [site_with(120)], cameras }
  var desk = desk_with(plan)
  Clock.ms = utc("18:29:10").ms() + clock * 100
  desk.press("l0\r")

  // That's too few ticks for the bell to repeat.
  for step in steps.first_items(30) {
    before = clock + offset
    match step {
      :set_to(tenths) => {
        clock = tenths
        Clock.ms = utc("18:29:10").ms() + clock * 100
        desk.wait(tick)
      }
      :enter => desk.press("\r")
      :plus => desk.press("+")
      :minus => desk.press("-")
      :ask => desk.press(escape)
      :other_key => desk.press(" ")
    }

    if not is_asking {
      if step is :enter and not waiting.is_empty() { _ = waiting.remove(0) }
      if step is :plus { offset += 1 }
      if step is :minus { offset -= 1 }
    }

    if step is not :set_to(_) { is_asking = step is :ask and not is_asking }
    passed = due.filter(cue => before < cue.1 <= clock + offset)
    for (name, _) in passed { waiting.push_unique(name) }

    expect desk.take_bell() == not passed.is_empty()
    expect desk.shows("Leave the live run?") == is_asking
    expect desk.has_banner() == not waiting.is_empty()
    if desk.has_banner() {
      expect desk.shows("PUT THE FILTER BACK: {waiting.join(", ")}.")
    }

    tenths = 100 + clock + offset
    expect desk.shows("18:29:{(tenths / 10).zero_pad(2)}.{tenths % 10}")
    plan.sites[0].utc_offset = Seconds.units(offset * 100)
    expect desk.app.plan() == plan
  }
}

test "any plan can be run, at any time and any size" (
  site: Site,
  camera: Camera,
  moments: [Moment; 3],
  columns: u8,
) {
  few_bursts = Camera { ..camera, bursts: copy camera.bursts.first_items(3) }
  var desk = desk_with(Plan { sites: [site], cameras: [few_bursts] })
  desk.session.resize((Int(columns), 24))
  for at, keys in ["l{erase}-14\r", "+", "\r"] {
    Clock.ms = moments[at].ms()
    desk.press(keys)
    desk.wait(tick)
    expect desk.app.mode is :live(_, none)
  }
}
