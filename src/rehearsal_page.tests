import ./camera { Burst, Camera, Offset }
import ./desk { Desk, desk_with, desk_with_cameras, escape, right, squeezed }
import ./example
import ./helpers { Setup, burst, filter, quick_body, required, site_with, usual_plan }
import ./plan { Plan }
import ./site { Anchor, Name, Site }
import ./times { Seconds, rounded_up, stopwatch_text }

test "a rehearsal counts down to each contact, and shows each camera's frame" {
  var desk = desk_with(example.plan())
  desk.press("r")
  expect desk.shows("0:34.0 until the sun disappears") and desk.shows("in 0:18.0 Tele FILTER OFF")
  desk.wait(19s)
  expect desk.shows("Tele ● FILTER OFF") and desk.app.wants_bell
  desk.wait(7300ms)
  expect desk.shows("Tele ● First diamond, 2 of 12, at 1/1000 buffer 2/16 shot 5/106")
  desk.wait(8700ms)
  expect desk.shows("2:03.0 of totality left") and desk.shows("18:27:11.0")
}

fn rehearsal_of_partial(anchor: Anchor, offset: Seconds) -> Desk {
  partial = Burst {
    ..required("Partial", offset, exposure: :one_over(500)),
    anchor,
    light: :filter_on,
  }

  var desk = desk_with(usual_plan([partial]))
  desk.press("r")
  desk
}

test "a rehearsal far from totality has its words and times whole" {
  expect rehearsal_of_partial(:beginning, -4000).shows("66:50.0 until the sun disappears")

  early = rehearsal_of_partial(:beginning, -43_200)
  expect early.shows("720:10.0 until the sun disappears")
  expect early.shows("in 719:55.0 Tele FILTER OFF")

  var late = rehearsal_of_partial(:end, 4000)
  late.wait(4145s)
  expect late.shows("66:40.0 since the sun returned") and late.shows("Tele ● Partial")
}

test "at 80 columns or more, a rehearsal's reading and its waits are always whole" (
  site: Site,
  wishes: [(Anchor, Offset); 2],
  extra_columns: u8,
) {
  bursts = wishes.map(((anchor, offset)) => burst("Wish", anchor, offset, 1, :required))
  camera = Camera { name: "Tele", body: quick_body, filter, bursts }
  var desk = desk_with(Plan { sites: [site], cameras: [camera] })
  desk.session.resize((80 + Int(extra_columns) / 8, 24))
  for keys in ["r", right, right, right, right, right] {
    desk.press(keys)
    :rehearsing(rehearsal, _) = desk.app.mode else panic("it's rehearsing")
    now = rehearsal.time
    expect desk.shows(
      if now < 0 {
        "{stopwatch_text(rounded_up(-now))} until the sun disappears"
      } else if now < site.totality {
        "{stopwatch_text(rounded_up(site.totality - now))} of totality left"
      } else {
        "{stopwatch_text(now - site.totality)} since the sun returned"
      }
    )

    for cue in desk.app.fitted.scripts[0].upcoming(now) {
      expect desk.shows("in {stopwatch_text(rounded_up(cue.start - now))} Tele")
    }
  }
}

test "a paused rehearsal stands still, and goes on from there" {
  var desk = desk_with(example.plan())
  desk.press("r ")
  desk.wait(1m)
  expect desk.shows("PAUSED") and desk.shows("0:34.0 until")
  desk.press(" s")
  desk.wait(2s)
  expect desk.shows("0:30.0 until")
}

test "the large digits get narrower with the screen, and then give way to the words" {
  var desk = desk_with(usual_plan())
  (columns, top_of_digits) = each(
    (80, "██████      ██████  ██████      ██████    "),
    (60, "███   ███ ███   ███   "),
    (40, "  "),
  )

  desk.press("r ")
  desk.session.resize((columns, 24))
  desk.press("")
  expect desk.frame.text().lines().has("{top_of_digits}0:25.0 until the sun disappears")
  expect desk.shows("█") == (columns > 40)
}

test "s goes round a rehearsal's speeds, and r restarts it at the slowest" {
  var desk = desk_with(example.plan())
  desk.press("r")
  for speed in [2, 5, 10, 1, 2] {
    desk.press("s")
    expect desk.shows("Running at {speed}×")
  }

  desk.wait(2s)
  expect desk.shows("0:30.0 until")
  desk.press("r")
  expect desk.shows("Running at 1×") and desk.shows("0:34.0 until")
}

test "the filter's reminder outlasts the rehearsal, until it's confirmed" {
  var desk = desk_with(example.plan())
  desk.press("r")
  desk.wait(1h)
  expect desk.shows("Rehearsal over") and desk.shows("PUT THE FILTER BACK: Tele.")
  desk.press("\r")
  expect not desk.shows("PUT THE FILTER BACK")
  desk.press(escape)
  expect desk.shows("1/3 ▶ Center line")
}

test "the fourth camera's reminder isn't cut off" {
  var desk =
    desk_with_cameras(["Canon R5 600mm", "Canon R5 24mm", "Nikon Z8 400mm", "Nikon Z8 50mm"])
  desk.press("r")
  desk.wait(1h)
  expect squeezed(desk.frame.text()).contains("Nikon Z8 50mm.") and desk.shows("Enter")
}

test "the banner names every filter that's due, and the one that Enter confirms" {
  (count, length) = (each(1..=12), each(1, 8, 16))
  var desk = desk_with_cameras(List.filled_by(count, at => Name("{"x".repeat(length)}#{at}#")))
  desk.app.save_problem = "the disk is full"
  desk.press("r")
  desk.wait(1h)
  for confirmed in 0..count {
    (above_clock, _) = squeezed(desk.frame.text()).cut_text("since the sun returned")
    for at in 0..count { expect above_clock.contains("#{at}#") == (at >= confirmed) }
    expect above_clock.contains("Press Enter when it's on {"x".repeat(length)}#{confirmed}#")
    expect desk.shows("NOT SAVED")
    desk.press("\r")
  }
}

test "a rehearsal of any script can be drawn at every step" (setup: Setup, columns: u8) {
  var desk = desk_with(Plan { sites: [setup.site()], cameras: [setup.camera()] })
  desk.session.resize((Int(columns), 24))
  desk.press("r")
  for _ in 0..30 { desk.wait(2500ms) }
}

test "a rehearsal counts hours in minutes" {
  var desk = desk_with(Plan { sites: [site_with(7200)] })
  desk.press("r")
  desk.wait(10s)
  expect desk.shows("120:00.0 of totality left")
}
