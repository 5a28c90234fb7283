import ./helpers { quick_body }
import ./site { Name }

fn cameras_named(names: [Name]) -> List<Camera> {
  names.map(name => Camera { name, body: quick_body })
}

fn labels(names: [Name], place: Place = :strip) -> List<Text> { of(cameras_named(names), place) }

test "a name keeps its start if no other begins that way" {
  expect labels(["Tele", "Canon R5 600mm", "Nikon Z8 400mm"]) == ["Tele", "Canon R…", "Nikon Z…"]
}

test "cameras of one make keep the words in which they differ" {
  pair: List<Name> = ["Canon R5 600mm", "Canon R5 200mm"]
  expect labels(pair, :table_row) == ["Cano…600mm", "Cano…200mm"]
  expect labels(pair + ["Nikon Z8 600mm", "Nikon Z8 200mm"])
    == ["Ca…600mm", "Ca…200mm", "Ni…600mm", "Ni…200mm"]
  expect labels(pair + ["Canon R6 600mm", "Canon R6 200mm"])
    == ["R5 600mm", "R5 200mm", "R6 600mm", "R6 200mm"]
  expect labels(["Canon R5", "Canon R5 600mm", "Canon R5 600mm spare"])
    == ["Canon R5", "Ca…600mm", "600mm s…"]
}

test "a long word keeps the end at which it differs" {
  expect labels(["Telephoto1", "Telephoto2"]) == ["…ephoto1", "…ephoto2"]
  expect labels(["Canon R5 600mm-tracker", "Canon R5 200mm-tracker"]) == ["600mm-t…", "200mm-t…"]
}

test "only the cameras that nothing else tells apart get numbers" {
  names: List<Name> = ["Wide", "Telephoto1OnTheTracker", "Telephoto2OnTheTracker"]
  expect labels(names) == ["Wide", "#2 Tele…", "#3 Tele…"]
  expect labels(names + ["#2 Tele…"]) == ["Wide", "#2 Tele…", "#3 Tele…", "#4 #2 T…"]
  expect uses_numbers(cameras_named(names)) and not uses_numbers(cameras_named(names[..2]))
}

test "names that fit get numbers if they differ only in what can't be seen" {
  other = each("Té? A ", "Te\u{301}? A", "Té\x07 A", "Té?\u{a0}A", "T\u{200b}é? A")
  expect labels(["Té? A", Name(other)]).map(label => label[..3]) == ["#1 ", "#2 "]
  expect labels(["Tele", "Tele"]) == ["Tele", "Tele"]
}

test "a control character takes a column" {
  expect labels(["aaaaaaa\x05a", "aaaaaaaa"]).all(label => display_width(label) <= 8)
}

test "any names are drawn differently, and within their columns" (stem: Text, endings: List<Name>) {
  place = each(Place.all)
  names = endings.map(ending => Name("{stem}{ending}"))
  drawn = labels(names, place).map(label => {
    expect display_width(label) <= place.width
    var frame = tui.Frame.new((place.width, 1))
    frame.put(0, 0, label, tui.Style {})
    frame.text()
  })

  for at, name in names {
    for other in 0..at { expect drawn[other] != drawn[at] or names[other] == name }
  }
}

test "a name on the cameras page fits a column of any width" (stem: Text, endings: List<Name>) {
  width = each(0..=12)
  cameras = cameras_named(endings.first_items(4).map(ending => Name("{stem}{ending}")))
  for at in 0..cameras.size {
    expect display_width(on_cameras_page(at, cameras, width, false)) <= width
  }
}
