import ./helpers { burst, filter, site_with, slow_body }

test "a strip shows the buffer filling and draining, between the filter changes" {
  cameras = [
    Camera { name: "Tele", body: slow_body, filter, bursts: [burst("A", :beginning, 4, 3)] },
  ]
  script = Script.new(cameras, site_with(30))

  // That's two seconds to a column.
  var session = ui.Session.new((name_width + 40, 2))
  frame =
    session.render((edit provider) => with ui.View = edit provider { show(script, cameras, 0, 4) })
  expect frame.text().lines().map(line => line.trim_end()) == [
    "Tele          F        ▃██▆▆▃▃           F",
    "buffers  ┄┄┄┄┄┄┄┄┄┄┄C2━▲━━━━MID━━━━C3┄┄┄┄┄┄┄┄┄┄┄┄",
  ]
}
