// The keys and the frame that all the pages share. Each page's own tests are beside it.
import ./camera { Camera }
import ./desk { desk_with, down, right, squeezed }
import ./helpers { burst, filter, quick_body, site_with }
import ./site { Site }

test "a filter reminder can't be deleted, and the example never replaces a plan" {
  var desk = desk_with(example.plan())
  desk.press("{down}dy")
  expect desk.app.plan() == example.plan()
  desk.press("2dyx")
  expect desk.app.plan().sites.size == 2
}

test "all of the list of keys can be read at 80 by 24, however full the screen is" {
  bursts = List.filled(5, burst("Corona", :middle, 0, 1))
  cameras = List.filled(12, Camera { name: "Tele", body: quick_body, filter, bursts })
  var desk = desk_with(Plan { sites: List.filled(30, site_with(120)), cameras })
  (keys, first_keys) = each(
    ("1", "right next site a add burst enter edit"),
    (down.repeat(12), "right next site a add burst enter edit d delete"),
    ("2", "a add site enter edit d delete"),
    ("3", "a add camera enter edit d delete"),
  )

  desk.press(keys)
  desk.app.save_problem = "the disk is full"
  desk.app.written_sheet = "script.txt"
  desk.press("")
  expect desk.shows("Wrote script.txt") and desk.shows("NOT SAVED")
  expect squeezed(desk.frame.text()).ends_with("{first_keys} r rehearse l live w write q quit")
}

test "any plan that the file can hold can be fitted, shown and rehearsed" (
  site: Site,
  camera: Camera,
) {
  few_bursts = Camera { ..camera, bursts: copy camera.bursts.first_items(3) }
  var desk = desk_with(Plan { sites: [site], cameras: [few_bursts] })
  for keys in [down, down, "2", "3", "r", right, right, right] {
    desk.press(keys)
    desk.wait(4s)
  }
}

test "no keys or clicks break the screen, at any size" (choices: List<u8>, columns: u8, rows: u8) {
  var desk = desk_with(example.plan())
  for step, choice in choices.first_items(40) {
    if step == 10 { desk.session.resize((Int(columns), Int(rows) / 4)) }
    events = desk.session.active_events()
    desk.session.send_event(events[choice % events.size])
    desk.wait(3s)
  }
}
