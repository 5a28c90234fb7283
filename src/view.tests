import ./site { Site }

test "the table shows each site's contacts" {
  var app = App { sites: [Site { name: "Ridge", begins: 66_430, totality: 120.5 }] }
  var session = ui.Session.new((50, 10))
  frame = session.render((edit provider) => with ui.View = edit provider { show(edit app) })
  expect ui.highlighted_text(frame).words().list()
    == ["Ridge", "18:27:10.0", "18:29:10.5", "2:00.5"]
}
