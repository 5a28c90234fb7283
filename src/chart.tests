import ./camera { Filter }
import ./desk { desk_with, down }
import ./helpers { burst, filter, site_with, slow_body, usual_body, usual_filter, usual_plan }
import ./site { Name }

test "a strip shows the buffer filling and draining, between the filter changes" {
  cameras = [
    Camera { name: "Tele", body: slow_body, filter, bursts: [burst("A", :beginning, 4, 3)] },
  ]
  script = Script.new(cameras, site_with(30))

  // That's two seconds to a column.
  var session = ui.Session.new((name_width + 40, 2))
  frame =
    session.render((edit provider) => with ui.View = edit provider { show(script, cameras, 0, 4) })
  expect frame.text().lines().map(line => line.trim_end()) == [
    "Tele          F        ▃██▆▆▃▃           F",
    "buffers  ┄┄┄┄┄┄┄┄┄┄┄C2━▲━━━━MID━━━━C3┄┄┄┄┄┄┄┄┄┄┄┄",
  ]
}

test "of five cameras, the strips show the chosen row's group of four, or a rehearsal's first" {
  var plan = usual_plan()
  plan.cameras = ["A", "B", "C", "D", "E"].map(name => Camera {
    name: Name(name),
    body: usual_body,
    filter: Filter { ..usual_filter, changed_by: name },
  })

  var desk = desk_with(plan)
  expect desk.selected_row().contains("A FILTER OFF")
  expect desk.names_by_strips() == ["A", "B", "C", "D"]
  desk.press(down.repeat(4))
  expect desk.selected_row().contains("E FILTER OFF") and desk.names_by_strips() == ["E"]

  desk.press("r")
  expect desk.names_by_strips() == ["A", "B", "C", "D"]
  for name in ["A", "B", "C", "D", "E"] { expect desk.shows("{name} ○ ready") }
}
