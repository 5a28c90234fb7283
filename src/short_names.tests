import ./camera { Filter }
import ./desk { Desk, desk_with, desk_with_cameras, down, escape }
import ./helpers { filter, quick_body, site_with }
import ./plan { Plan }
import ./site { Name }

fn cameras_named(names: [Name]) -> List<Camera> {
  names.map(name => Camera { name, body: quick_body })
}

fn labels(names: [Name], place: Place = :strip) -> List<Text> { of(cameras_named(names), place) }

test "a shortened name keeps its start if no other begins that way" {
  expect labels(["Tele", "Canon R5 600mm", "Nikon Z8 400mm"]) == ["Tele", "Canon R…", "Nikon Z…"]
}

test "cameras of one make keep the words in which they differ" {
  pair: List<Name> = ["Canon R5 600mm", "Canon R5 200mm"]
  expect labels(pair, :table_row) == ["Cano…600mm", "Cano…200mm"]
  expect labels(pair + ["Nikon Z8 600mm", "Nikon Z8 200mm"])
    == ["Ca…600mm", "Ca…200mm", "Ni…600mm", "Ni…200mm"]
  expect labels(pair + ["Canon R6 600mm", "Canon R6 200mm"])
    == ["R5 600mm", "R5 200mm", "R6 600mm", "R6 200mm"]
  expect labels(["Canon R5", "Canon R5 600mm", "Canon R5 600mm spare"])
    == ["Canon R5", "Ca…600mm", "600mm s…"]
}

test "a name of one long word keeps the end at which it differs" {
  expect labels(["Telephoto1", "Telephoto2"]) == ["…ephoto1", "…ephoto2"]
  expect labels(["Canon R5 600mm-tracker", "Canon R5 200mm-tracker"]) == ["600mm-t…", "200mm-t…"]
}

test "only the cameras that nothing else tells apart get numbers" {
  names: List<Name> = ["Wide", "Telephoto1OnTheTracker", "Telephoto2OnTheTracker"]
  expect labels(names) == ["Wide", "#2 Tele…", "#3 Tele…"]
  expect labels(names + ["#2 Tele…"]) == ["Wide", "#2 Tele…", "#3 Tele…", "#4 #2 T…"]
  expect uses_numbers(cameras_named(names)) and not uses_numbers(cameras_named(names[..2]))
}

test "names that fit get numbers if they differ only in what can't be seen" {
  other = each("Té? A ", "Te\u{301}? A", "Té\x07 A", "Té?\u{a0}A", "T\u{200b}é? A")
  expect labels(["Té? A", Name(other)]).map(label => label[..3]) == ["#1 ", "#2 "]
  expect labels(["Tele", "Tele"]) == ["Tele", "Tele"]
}

test "a control character in a name takes a column" {
  expect labels(["aaaaaaa\x05a", "aaaaaaaa"]).all(label => display_width(label) <= 8)
}

test "any names are drawn differently, and within their columns" (stem: Text, endings: List<Name>) {
  place = each(Place.all)
  names = endings.map(ending => Name("{stem}{ending}"))
  drawn = labels(names, place).map(label => {
    expect display_width(label) <= place.width
    var frame = tui.Frame.new((place.width, 1))
    frame.put(0, 0, label, tui.Style {})
    frame.text()
  })

  for at, name in names {
    for other in 0..at { expect drawn[other] != drawn[at] or names[other] == name }
  }
}

test "a name on the cameras page fits a column of any width" (stem: Text, endings: List<Name>) {
  width = each(0..=12)
  cameras = cameras_named(endings.first_items(4).map(ending => Name("{stem}{ending}")))
  for at in 0..cameras.size {
    expect display_width(on_cameras_page(at, cameras, width, false)) <= width
  }
}

test "a rehearsal tells two cameras of the same make apart" {
  var desk = desk_with_cameras(["Canon R5 600mm", "Canon R5 24mm"])
  desk.press("r")
  expect desk.shows("Canon R5 600mm FILTER OFF") and desk.shows("Canon R5 24mm FILTER OFF")
}

test "wherever a cue is shown or edited, a camera's name of up to 20 columns is whole" {
  (count, stem) =
    (each(1..=5), each("A", "Canon R5 600m", "Canon R5 with 600mm", "望遠鏡の一眼レフ機"))
  names = List.filled_by(count, at => Name("{stem}{at}"))
  var desk = desk_with_cameras(names)
  for name in names {
    expect desk.shows("FILTER OFF, on {name}:")
    desk.press(down)
  }

  for name in names {
    desk.press("\r\t")
    expect desk.shows("{name}. Left and Right choose.")
    desk.press(escape)
    desk.press(down)
  }

  desk.press("r")
  expect desk.shows("{names[0]} FILTER OFF")
  for name in names { expect desk.shows("{name} ○ ready") }
}

// Each camera has a filter with its own helper, and no bursts.
fn desk_with_filters(names: [Name]) -> Desk {
  cameras = List.filled_by(names.size, at => {
    Camera { name: names[at], body: quick_body, filter: Filter { ..filter, changed_by: "{at}" } }
  })

  desk_with(Plan { sites: [site_with(120)], cameras })
}

// Returns what's between the two texts, in each line that has both.
fn Desk.texts_between(self, before: Str, after: Str) -> List<Text> {
  @frame.text().lines().filter_map(line => {
    rest = try line.cut_text(before).1
    (text, some(_)) = rest.cut_text(after) else return none
    Text(text.trim())
  })
}

fn Desk.names_in_table(self) -> List<Text> { @texts_between("C2-15", "FILTER OFF") }

test "two cameras of one make can be told apart in the table and beside the strips" {
  (before, after) = each(("Canon R5", ""), ("Canon R5 with the", " on the tracker"))
  var desk = desk_with_filters(["{before} 600mm{after}", "{before} 200mm{after}"])
  var places = [desk.names_in_table(), desk.names_by_strips()].map(names => names)
  desk.press("r")
  places.push(desk.names_by_strips())
  for names in places {
    expect names is [first, second] and first.contains("600mm") and second.contains("200mm")
  }
}

test "the cameras page tells long names apart, and shows them whole if there's room" {
  names = ["600mm", "200mm"].map(lens => Name("Canon R5 with the {lens} on the tracker"))
  var desk = desk_with_filters(names)
  desk.press("3")
  expect desk.texts_between("", "1,000 frames") == ["Canon R5 with…600mm", "Canon R5 with…200mm"]
  desk.session.resize((120, 24))
  desk.press("")
  expect desk.texts_between("", "1,000 frames") == names.map(name => Text(name))
}

test "the cameras page shows each name as it's scrolled to" {
  var desk = desk_with_filters(List.filled_by(30, at => Name("No.{at}")))
  desk.press("3")
  for at in 0..30 {
    expect desk.selected_row().starts_with("No.{at} 1,000 frames")
    desk.press(down)
  }
}

test "the cameras page has the numbers that tell cameras apart" {
  var desk = desk_with_filters(["Wide", "Telephoto1OnTheTracker", "Telephoto2OnTheTracker"])
  expect desk.names_by_strips() == ["Wide", "#2 Tele…", "#3 Tele…"]
  desk.press("3")
  expect desk.shows("#1 Wide") and desk.shows("#2 Telephoto1") and desk.shows("#3 Telephoto2")
}

// Names that are made of these often begin alike, end alike, or differ only deep inside a word.
table Piece | text: Str {
  make      | "Canon R5"
  model     | " R6"
  long      | " 600mm"
  short     | " 200mm"
  mount     | " on the big tracker"
  joined    | "_telephoto_lens"
  one       | "1"
  two       | "2"
  wide      | "望遠鏡"
  dots      | "…"
}

// `shown` has what one place shows for each of these names, where it has `room` columns.
fn expect_told_apart(shown: [Text], names: [Name], room: Size, cameras_page: [Text]) {
  expect shown.size == names.size
  for at, name in names {
    expect not shown[at].is_blank()
    if tui.display_width(name) <= room { expect shown[at] == name }
    for other in 0..at {
      if names[other] != name { expect shown[other] != shown[at] }
    }

    if shown[at].starts_with("#") {
      expect cameras_page[at].starts_with(shown[at].cut(' ').0 + " ")
    }
  }
}

test "cameras with different names never look the same, and a name that fits is whole" (
  stem: List<Piece>,
  endings: [(Piece, Piece?, Piece?); 4],
  extra_columns: u8,
) {
  names = endings.map(((first, second, third)) => {
    pieces = stem.first_items(3) + [first] + [second, third].filter_map(piece => piece)
    Name(pieces.map(piece => piece.text).join("").trim())
  })

  var desk = desk_with_filters(names), listed = List<Text>()
  desk.session.resize((80 + Int(extra_columns) / 4, 24))
  desk.press("3")
  for _ in names {
    listed.push(desk.selected_row())
    desk.press(down)
  }

  desk.press("1")
  expect_told_apart(desk.names_in_table(), names, 10, listed)
  expect_told_apart(desk.names_by_strips(), names, 8, listed)
  desk.press("2")
  expect_told_apart(desk.texts_between("", "Keeps up:"), names, 20, listed)
  desk.press("r")
  expect_told_apart(desk.names_by_strips(), names, 8, listed)
  expect_told_apart(desk.texts_between("", "○ ready"), names, 20, listed)
  expect_told_apart(desk.texts_between("in 0:10.0", "FILTER OFF"), names, 20, listed)
}
