// The keys and the frame that all the pages share. Each page's own tests are beside it.
import ./camera { Camera }
import ./desk { desk_with, down, erase, left, right, squeezed }
import ./helpers { burst, filter, quick_body, site_with }
import ./site { Site }

test "the first plan in README.md gives the tables that it shows" {
  var desk = desk_with(Plan {})
  desk.press("aRidge\t10:00:00\t10:02:00\r")
  desk.press("aTele\r")
  desk.press("aCorona\t\t\t\t{erase}1/125 2\t{erase}6\t\t{erase}r\r")
  desk.press("aProminences\t\t{left}\t{erase}15\t\t{erase}20\r")
  at_ridge = """
    Clock      Tied to Camera What                 Shots Value Status
    09:59:45.0 C2-15   Tele   FILTER OFF                       ok
    10:00:15.0 C2+15   Tele   Prominences             20     5 ok
    10:01:00.0 MID+0   Tele   Corona                  12   req ok
    10:02:10.0 C3+10   Tele   FILTER ON                        ok
    """

  expect desk.shows("Keeps up: 32 shots") and desk.frame.text().contains(at_ridge)

  desk.press("2aQuay\t10:00:30\t10:01:06\r1")
  at_quay = """
    Clock      Tied to Camera What                 Shots Value Status
    10:00:15.0 C2-15   Tele   FILTER OFF                       ok
    --         C2+15   Tele   Prominences             20     5 dropped: overlap
    10:00:48.0 MID+0   Tele   Corona                  12   req ok
    10:01:16.0 C3+10   Tele   FILTER ON                        ok
    """

  expect desk.shows("Trimmed: 12 shots, 1 burst dropped") and desk.frame.text().contains(at_quay)
  expect desk.shows("Dropped at this site: it overlaps Corona.")
  desk.press(left)
  expect desk.frame.text().contains(at_ridge)
}

test "a filter reminder can't be deleted, and the example never replaces a plan" {
  var desk = desk_with(example.plan())
  desk.press("{down}dy")
  expect desk.app.plan() == example.plan()
  desk.press("2dyx")
  expect desk.app.plan().sites.size == 2
}

test "all of the list of keys can be read at 80 by 24, however full the screen is" {
  bursts = List.filled(5, burst("Corona", :middle, 0, 1))
  cameras = List.filled(12, Camera { name: "Tele", body: quick_body, filter, bursts })
  var desk = desk_with(Plan { sites: List.filled(30, site_with(120)), cameras })
  (keys, first_keys) = each(
    ("1", "right next site a add burst enter edit"),
    (down.repeat(12), "right next site a add burst enter edit d delete"),
    ("2", "a add site enter edit d delete"),
    ("3", "a add camera enter edit d delete"),
  )

  desk.press(keys)
  desk.app.save_problem = "the disk is full"
  desk.app.written_sheet = "script.txt"
  desk.press("")
  expect desk.shows("Wrote script.txt") and desk.shows("NOT SAVED")
  expect squeezed(desk.frame.text()).ends_with("{first_keys} r rehearse l live w write q quit")
}

test "any plan that the file can hold can be fitted, shown and rehearsed" (
  site: Site,
  camera: Camera,
) {
  few_bursts = Camera { ..camera, bursts: copy camera.bursts.first_items(3) }
  var desk = desk_with(Plan { sites: [site], cameras: [few_bursts] })
  for keys in [down, down, "2", "3", "r", right, right, right] {
    desk.press(keys)
    desk.wait(4s)
  }
}

test "no keys or clicks break the screen, at any size" (choices: List<u8>, columns: u8, rows: u8) {
  var desk = desk_with(example.plan())
  for step, choice in choices.first_items(40) {
    if step == 10 { desk.session.resize((Int(columns), Int(rows) / 4)) }
    events = desk.session.active_events()
    desk.session.send_event(events[choice % events.size])
    desk.wait(3s)
  }
}
