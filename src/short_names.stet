// Shortens the cameras' names to fit a column, so that different names never look the same.
import unicode
import extra/tui { display_width }
import ./camera { Camera }

// Where a name is shown, and how many columns it has there.
pub table Place | width: Size {
  strip         | 8
  table_row     | 10
  list          | 20
}

// Returns what to show for each camera.
pub fn of(cameras: [Camera], place: Place) -> List<Text> { choose(cameras, place.width).texts }

// Returns whether any place shows a camera's number.
pub fn uses_numbers(cameras: [Camera]) -> Bool {
  Place.all.any(place => choose(cameras, place.width).has_numbers)
}

// The cameras page says whose each number is, in a column that grows with the screen.
pub fn on_cameras_page(at: Size, cameras: [Camera], width: Size, has_numbers: Bool) -> Text {
  prefix = if has_numbers { number(at) } else { "" }
  names = cameras.map(camera => camera.name[..])
  prefix + shortened(names[at], names, max(width - prefix.size, 0))
}

fn number(camera: Size) -> Text { "#{camera + 1} " }

// What to show for each camera, and whether any of those has a number.
data Labels { texts: List<Text>, has_numbers: Bool }

fn choose(cameras: [Camera], width: Size) -> Labels {
  names = cameras.map(camera => camera.name[..])
  var labels = names.map(name => shortened(name, names, width)), with_numbers = Set<Size>()

  // No two numbers look alike, but a label with one may look like somebody's name, so this repeats.
  loop {
    alike = lookalikes(labels, names, width).filter(at => not with_numbers.has(at))
    if alike.is_empty() {
      return Labels { texts: labels, has_numbers: not with_numbers.is_empty() }
    }

    // A name that fits is only changed if nothing else will do.
    too_long = alike.filter(at => display_width(names[at]) > width)
    for at in if too_long.is_empty() { alike } else { too_long } {
      labels[at] = tui.truncate(number(at) + names[at], width)
      with_numbers.add(at)
    }
  }
}

// Returns the cameras whose labels look like that of one with another name.
fn lookalikes(labels: [Text], names: [Str], width: Size) -> List<Size> {
  var cameras_by_look = Map<Text, List<Size>>()
  for at, label in labels {
    cameras_by_look.get_or_insert(appearance(label, width), []).push(at)
  }

  cameras_by_look.values()
    .filter(group => group.any(at => names[at] != names[group[0]]))
    .flat_map(group => group)
}

// Two labels can look alike and still differ, in characters that are invisible or drawn as ?.
fn appearance(label: Str, width: Size) -> Text {
  var frame = tui.Frame.new((width, 1)), visible = Text()
  frame.put(0, 0, label, tui.Style {})
  for char in frame.text().chars {
    if char.is_space() {
      visible.push(' ')
    } else if not unicode.is_default_ignorable(char) {
      visible.push_char(char)
    }
  }

  unicode.nfc(visible.trim())
}

// Keeps the start of the name if that's enough to know it by, and otherwise the words that set it
// apart from others of its make, as in "Cano…600mm".
fn shortened(name: Str, names: [Str], width: Size) -> Text {
  if display_width(name) <= width { return name }
  start = start_of(name, width)
  if not names.any(other => other != name and other.starts_with(start)) {
    return tui.truncate(name, width)
  }

  words = name.words().list()
  similar = names.filter(other => {
    other != name and (other.starts_with(start) or other.words().first() == words[0])
  })

  var positions = Set.of(similar.map(other => first_difference(words, other))).keys()
  positions.sort()
  telling = positions.map(at => words[at]).join(" ")
  room = width - display_width(telling)
  if room >= 2 and positions[0] > 0 {
    tui.truncate("{words[..positions[0]].join(" ")}…", room) + telling
  } else if similar.any(other => other.contains(start_of(telling, width))) {
    // `truncate_start` leaves no room for a control character, which is drawn as ?.
    tui.truncate(unicode.truncate_start(telling, width), width)
  } else {
    tui.truncate(telling, width)
  }
}

// Returns what's left of the text when its end is cut off.
fn start_of(text: Str, width: Size) -> Text {
  tui.truncate(text, width).trim_suffix("…").trim_end()
}

// Returns the position of the first word that the other name doesn't share, or else of the last.
fn first_difference(words: [Str], other: Str) -> Size {
  var at = 0
  for word in other.words() {
    if at == words.size - 1 or word != words[at] { break }
    at += 1
  }

  at
}
