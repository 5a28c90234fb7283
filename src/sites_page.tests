import ./desk { desk_with, down }
import ./example

test "the sites page shows each site's contacts, and chooses one" {
  var desk = desk_with(example.plan())
  desk.press("2{down}")
  expect desk.selected_row().starts_with("Harbor wall 18:27:27.5 18:28:55.9 1:28.4")
  desk.press("1")
  expect desk.shows("2/3 ▶ Harbor wall")
}

test "every camera is checked at every site" {
  var desk = desk_with(example.plan())
  desk.press("2{down}{down}")
  expect desk.selected_row().ends_with("0:41.0 91 Trimmed: Tele, Wide")
  expect desk.shows("Wide Trimmed: 20 shots, 1 burst dropped")
  desk.press("3")
  expect desk.selected_row() == "Tele 16 frames 1,422 frames 0.75s each 0.25s C2-16 to C3+9"
  expect desk.shows("Center line Keeps up: 106 shots")
  expect desk.shows("Path's edge Trimmed: 71 shots, 3 bursts dropped")
}
