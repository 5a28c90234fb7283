import ./camera { Burst }
import ./desk { Desk, desk_with, down, left, right }
import ./example
import ./fitting
import ./helpers { Setup, burst, quick_body, required, site_with, usual_plan, whole }
import ./plan { Plan }

test "the script shows each cue's clock time, moment and status" {
  desk = desk_with(example.plan())
  expect desk.shows("C2 18:27:10.0 MID 18:28:12.0 C3 18:29:14.0 Totality 2:04.0")
  expect desk.shows("18:26:54.0 C2-16 Tele FILTER OFF ok")
  expect desk.shows("18:28:05.0 MID-7 Tele Corona bracket 21 req ok")
}

test "another site refits the script, and the same burst stays selected" {
  var desk = desk_with(example.plan())
  desk.press(down.repeat(6))
  expect desk.selected_row() == "18:27:26.0 C2+16 Tele Inner corona 18 5 ok"
  desk.press(left)
  expect desk.shows("3/3 ▶ Path's edge")
  expect desk.selected_row() == "-- C2+16 Tele Inner corona 18 5 dropped: overlap"
  expect desk.shows("Dropped at this site: it overlaps Corona bracket.")
  desk.press(right)
  expect desk.selected_row().starts_with("18:27:26.0")
}

test "Left and Right only change the site on the script page" {
  var desk = desk_with(example.plan())
  desk.press("2{right}3{right}1")
  expect desk.shows("1/3 ▶ Center line")
  desk.press(left)
  expect desk.shows("3/3 ▶ Path's edge Trimmed: 91 shots, 4 bursts dropped")
}

test "each burst's row shows the clock time of its first shot, and its count" (setup: Setup) {
  var camera = setup.camera()
  for index, edit wish in camera.bursts { wish.name = "No.{index}" }
  var desk = desk_with(Plan { sites: [setup.site()], cameras: [camera] })
  var rows = List<Text>()
  for _ in 0..camera.bursts.size + 2 {
    rows.push(desk.selected_row())
    desk.press(down)
  }

  all_shots = fitting.fit(camera, setup.site()).layout.timeline.shots
  for index, wish in camera.bursts {
    row = rows.first_where(row => row.contains(" {wish.name} ")) else panic("it has a row")
    shots = all_shots.filter(shot => shot.job.burst == index)
    if shots.first() is some(first) {
      // Totality begins at 18:27:10, and every shot opens on a whole second.
      seconds = 27 * 60 + 10 + first.opens.units / 1000
      expect row.starts_with("18:{(seconds / 60).zero_pad(2)}:{(seconds % 60).zero_pad(2)}.0 ")
      expect row.contains(" {wish.name} {shots.size} ")
    } else {
      expect row.starts_with("-- ")
      expect row.contains(if wish.is_required() { "BLOCKED" } else { "dropped" })
    }
  }
}

// Opens a plan with this many required bursts, of which all but one fit, and selects that one.
fn desk_with_one_too_many(count: Size) -> Desk {
  bursts = List.filled(count, burst("Corona", :beginning, 0, 5, :required))
  camera = Camera { name: "Tele", body: quick_body, bursts }
  var desk = desk_with(Plan { sites: [site_with(whole(count * 5 - 5))], cameras: [camera] })
  desk.press(down)
  desk
}

test "a blocked burst can't be taken only if every order was considered" {
  eight = desk_with_one_too_many(8)
  expect eight.selected_row() == "-- C2+0 Tele Corona 5 req BLOCKED: overlap"
  expect eight.shows("Required, but can't be taken: it overlaps Corona.")

  nine = desk_with_one_too_many(9)
  expect nine.selected_row() == "-- C2+0 Tele Corona 5 req BLOCKED: overlap"
  expect nine.shows("FAILS: 40 shots, 8 problems")
  expect nine.shows("Required; no place was found: it overlaps Corona.")
}

test "a burst doesn't wait for others when the camera is idle before them" {
  bursts = [
    required("Corona", 70, may_wait: 20, exposure: :one_over(125)),
    Burst {
      ..required("Earthshine", 69, may_wait: 20, exposure: :seconds(4)),
      repeats: 2,
      priority: :optional(6),
    },
    Burst {
      ..required("Prominences", 75, exposure: :seconds(2)),
      repeats: 2,
      priority: :optional(1),
    },
  ]

  without_beads = desk_with(usual_plan(copy bursts))
  expect without_beads.shows("10:01:10.0 C2+70 Tele Corona 1 req ok")

  with_beads = desk_with(usual_plan(bursts + [required("Beads", 68, exposure: :seconds(3))]))
  expect with_beads.shows("10:01:08.0 C2+68 Tele Beads 1 req ok")
  expect with_beads.shows("10:01:11.2 C2+70 Tele Corona 1 req +1.3s overlap")
  for desk in [without_beads, with_beads] {
    expect desk.shows("10:01:15.0 C2+75 Tele Prominences 2 1 ok")
    expect desk.shows("10:01:19.5 C2+69 Tele Earthshine 2 6 +10.5s overlap")
  }
}
