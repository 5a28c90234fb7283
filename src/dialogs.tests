// The forms for a site, a camera and a burst, and what all forms share. The live run's is tested in
// live_page.tests, and the sheet's in sheet.tests and main.tests.
import clock { FakeClock }
import ./desk { desk_with, down, end_key, erase, escape, right, up }
import ./example
import ./helpers { usual_plan }

test "a site, a camera and a burst can be entered from nothing" {
  var desk = desk_with(Plan {})
  desk.press("aRidge\t18:00:00\t18:02:00\r")
  desk.press("aTele\r")
  desk.press("aCorona\t\t{right}\t{erase}-10\t{erase}1/500 2\t{erase}3\t\t{erase}r\r")
  expect desk.selected_row() == "18:01:50.0 C3-10 Tele Corona 6 req ok"
  expect desk.shows("18:02:10.0 C3+10 Tele FILTER ON ok")
}

test "a mistake keeps the form open at its field, and Escape discards it" {
  var desk = desk_with(example.plan())
  desk.press("2\r{down}{down}{erase}18:00:00{up}\r")
  expect desk.shows("Check Sun returns") and desk.session.focused_name() == "ends"
  desk.press(escape)
  expect desk.app.mode is :browsing and desk.app.plan() == example.plan()
}

test "in every form, a field's message lasts just as long as its mistake"
    with Clock = FakeClock { frozen: true } {
  var desk = desk_with(example.plan())
  (keys, fields) = each(("l0", 1), ("w", 1), ("2\r", 3), ("3\r", 12), ("\r", 9))
  desk.press("{keys}{down.repeat(each(0..fields))}")
  :filling_in(_, form) = copy desk.app.mode else panic("a form is open")
  entry = form.entries.first_where(it => desk.session.focused_name() == it.field.name)
    else panic("a field has the focus")
  :typed(right_text) = entry.input else return
  if entry.field is :changed_by { return }  // It takes any text.
  for mistake in ["{erase}\r", " "] {
    desk.press(mistake)
    expect desk.shows("Check {entry.field.label}.")
  }

  desk.press("{erase}{right_text}")
  expect not desk.shows("Check") and desk.shows("esc cancel")
}

test "a field's message goes though a later field is blank, and stays though an earlier one is" {
  var desk = desk_with(Plan {})
  desk.press("a\rRidge")
  expect not desk.shows("Check")
  desk.press("\r{up}{erase}")
  expect desk.shows("Check Sun disappears.")
}

test "editing a site refits its script, and changes nothing else" {
  var desk = desk_with(example.plan())
  desk.press("2{down}\r{down}{down}{erase}18:28:27.5\r1")
  var expected = example.plan()
  expected.sites[1].totality = 60
  expect desk.app.plan() == expected
  expect desk.shows("C2 18:27:27.5 MID 18:27:57.5 C3 18:28:27.5 Totality 1:00.0")
}

test "editing or deleting a burst changes just that one" {
  var desk = desk_with(example.plan()), expected = example.plan()
  at = expected.cameras[0].bursts.find_where(it => it.name == "Inner corona")
    else panic("it's there")
  desk.press("{down.repeat(6)}\r{erase}Prominences\r")
  expected.cameras[0].bursts[at].name = "Prominences"
  expect desk.app.plan() == expected

  desk.press("dy")
  _ = expected.cameras[0].bursts.remove(at)
  expect desk.app.plan() == expected
}

test "a filter change that's too late is shown, and its camera keeps its bursts" {
  var desk = desk_with(example.plan())
  desk.press("{down}\r{down.repeat(8)}{erase}30\r{end_key}")
  expect desk.selected_row() == "18:29:44.0 C3+30 Tele FILTER ON 14s TOO LATE"
  expect desk.shows("FAILS: 135 shots, 1 problem")
}

test "a camera's form asks who changes its filter, if it has one" {
  var desk = desk_with(example.plan()), expected = example.plan()
  desk.press("3\r{down.repeat(11)}Helper 1")
  expect desk.shows("Changed by Helper 1") and desk.shows("Leave it blank for yourself.")
  desk.press("\r")
  if edit expected.cameras[0].filter is some(fitted) { fitted.changed_by = "Helper 1" }
  expect desk.app.plan() == expected

  desk.press("{down}\r")
  expect desk.shows("Edit camera") and not desk.shows("Changed by")
}

test "saying that a camera has no filter takes away its fields, and a mistake in one of them" {
  var desk = desk_with(example.plan())
  labels = ["Off at C2", "On at C3", "Change takes", "Bare sun limit", "Changed by"]
  desk.press("3\r{down.repeat(7)}{erase}x\r")
  expect desk.shows("Check Off at C2 (s).") and labels.all(label => desk.shows(label))
  desk.press("{up}{right}")
  expect desk.shows("Edit camera") and not desk.shows("Check")
  expect not labels.any(label => desk.shows(label))

  desk.press("\r1")
  expect desk.shows("Tele Last crescent 3 3 dropped: no filter") and not desk.shows("FILTER")
  expect desk.shows("Center line Trimmed: 132 shots, 1 burst dropped")
}

test "a new burst has the form's usual figures, and a Value of Required is shown again as r" {
  var desk = desk_with(usual_plan())
  desk.press("aCorona{down.repeat(7)}{erase}Required\r")
  expect desk.selected_row() == "10:01:00.0 MID+0 Tele Corona 1 req ok"
  desk.press("\r")
  expect desk.shows("Edit burst") and desk.shows("Value r │")
}

test "a burst can move to another camera" {
  var desk = desk_with(example.plan())
  desk.press("\r\t{right}\r")
  expect desk.selected_row() == "-- C2-24 Wide Last crescent 3 3 dropped: no filter"
  expect desk.app.plan().cameras.map(camera => camera.bursts.size) == [9, 5]
}

test "deleting asks first" {
  var desk = desk_with(example.plan())
  desk.press("3d")
  expect desk.shows("Delete Tele, and its 10 bursts?")
  desk.press("n")
  expect desk.app.plan() == example.plan()
  desk.press("dy")
  expect desk.app.plan().cameras == [example.plan().cameras[1]]
}
