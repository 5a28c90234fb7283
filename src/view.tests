import clock { FakeClock }
import json
import ./camera { Burst, Camera, Filter, Offset }
import ./desk { Desk, desk_with, down, end_key, escape, left, right, squeezed }
import ./helpers {
  Few, Near, Setup, burst, filter, quick_body, required, site_with, usual_plan, whole,
}
import ./site { Anchor, Name, Site }
import ./times { Seconds, rounded_up, stopwatch_text }

test "a filter reminder can't be deleted, and the example never replaces a plan" {
  var desk = desk_with(example.plan())
  desk.press("{down}dy")
  expect desk.app.plan() == example.plan()
  desk.press("2dyx")
  expect desk.app.plan().sites.size == 2
}

test "a rehearsal counts down to each contact, and shows each camera's frame" {
  var desk = desk_with(example.plan())
  desk.press("r")
  expect desk.shows("0:34.0 until the sun disappears") and desk.shows("in 0:18.0 Tele FILTER OFF")
  desk.wait(19s)
  expect desk.shows("Tele ● FILTER OFF") and desk.app.wants_bell
  desk.wait(7300ms)
  expect desk.shows("Tele ● First diamond, 2 of 12, at 1/1000 buffer 2/16 shot 5/106")
  desk.wait(8700ms)
  expect desk.shows("2:03.0 of totality left") and desk.shows("18:27:11.0")
}

fn rehearsal_of_partial(anchor: Anchor, offset: Seconds) -> Desk {
  partial = Burst {
    ..required("Partial", offset, exposure: :one_over(500)),
    anchor,
    light: :filter_on,
  }

  var desk = desk_with(usual_plan([partial]))
  desk.press("r")
  desk
}

test "a rehearsal far from totality has its words and times whole" {
  expect rehearsal_of_partial(:beginning, -4000).shows("66:50.0 until the sun disappears")

  early = rehearsal_of_partial(:beginning, -43_200)
  expect early.shows("720:10.0 until the sun disappears")
  expect early.shows("in 719:55.0 Tele FILTER OFF")

  var late = rehearsal_of_partial(:end, 4000)
  late.wait(4145s)
  expect late.shows("66:40.0 since the sun returned") and late.shows("Tele ● Partial")
}

test "at 80 columns or more, a rehearsal's reading and its waits are always whole" (
  site: Site,
  wishes: [(Anchor, Offset); 2],
  extra_columns: u8,
) {
  bursts = wishes.map(((anchor, offset)) => burst("Wish", anchor, offset, 1, :required))
  camera = Camera { name: "Tele", body: quick_body, filter, bursts }
  var desk = desk_with(Plan { sites: [site], cameras: [camera] })
  desk.session.resize((80 + Int(extra_columns) / 8, 24))
  for keys in ["r", right, right, right, right, right] {
    desk.press(keys)
    :rehearsing(countdown, _) = desk.app.mode else panic("it's rehearsing")
    now = countdown.time
    expect desk.shows(
      if now < 0 {
        "{stopwatch_text(rounded_up(-now))} until the sun disappears"
      } else if now < site.totality {
        "{stopwatch_text(rounded_up(site.totality - now))} of totality left"
      } else {
        "{stopwatch_text(now - site.totality)} since the sun returned"
      }
    )

    for cue in desk.app.fitted.scripts[0].upcoming(now) {
      expect desk.shows("in {stopwatch_text(rounded_up(cue.start - now))} Tele")
    }
  }
}

test "a paused rehearsal stands still, and goes on from there" {
  var desk = desk_with(example.plan())
  desk.press("r ")
  desk.wait(1m)
  expect desk.shows("PAUSED") and desk.shows("0:34.0 until")
  desk.press(" s")
  desk.wait(2s)
  expect desk.shows("0:30.0 until")
}

test "the filter's reminder outlasts the rehearsal, until it's confirmed" {
  var desk = desk_with(example.plan())
  desk.press("r")
  desk.wait(1h)
  expect desk.shows("Rehearsal over") and desk.shows("PUT THE FILTER BACK: Tele.")
  desk.press("\r")
  expect not desk.shows("PUT THE FILTER BACK")
  desk.press(escape)
  expect desk.shows("1/3 ▶ Center line")
}

// Three cameras with the form's usual figures, as they were saved before there was a "Changed by".
fn three_cameras_in_an_old_file() -> Plan {
  body = `"frame_mb":30,"buffer_mb":600,"card_gb":64,"write_mb_per_second":60,"frame_gap":0.25`
  times = `"off_at":-15,"on_at":10,"change_time":4,"bare_sun_limit":20`
  cameras = ["A", "B", "C"].map(name => {
    `{"name":"` + name + `","body":{` + body + `},"filter":{` + times + `},"bursts":[]}`
  })

  site = `{"name":"Ridge","begins":64800,"totality":120}`
  json.decode_saved<Plan>(`{"sites":[` + site + `],"cameras":[` + cameras.join(",") + "]}")
}

test "three filters that one person has to change at once fail the site" {
  var desk = desk_with(three_cameras_in_an_old_file())
  expect desk.shows("FAILS: 0 shots, 6 problems")
  for (time, change) in [("17:59:45.0 C2-15", "OFF"), ("18:02:10.0 C3+10", "ON")] {
    for (name, other) in [("A", "B"), ("B", "A"), ("C", "A")] {
      expect desk.selected_row() == "{time} {name} FILTER {change} CLASH"
      expect desk.shows("Clashes with {other}:") and not desk.shows("On time")
      desk.press(down)
    }
  }
}

test "filters that clash still have their reminders, and each is confirmed by itself" {
  var desk = desk_with(three_cameras_in_an_old_file())
  desk.press("r")
  desk.wait(154s)
  expect not desk.shows("PUT THE FILTER BACK")
  desk.wait(1s)
  expect desk.shows("0:10.0 since the sun returned")
  for waiting in ["A, B, C", "B, C", "C"] {
    expect desk.shows("PUT THE FILTER BACK: {waiting}.")
    desk.press("\r")
  }

  expect not desk.shows("PUT THE FILTER BACK")
}

test "a late change in a clash gives both reasons, with the other camera's whole name" {
  var plan = three_cameras_in_an_old_file()
  plan.cameras.truncate(2)
  plan.cameras[0].name = "Canon R5 with the 600mm on the tracker"
  plan.cameras[1].filter = Filter { off_at: -11, on_at: 13, change_time: 8, bare_sun_limit: 20 }

  // The table is full, so the extra line takes one of its rows.
  plan.cameras[1].bursts = List.filled_by(20, at => burst("Corona", :beginning, whole(at * 2), 1))
  var desk = desk_with(plan)
  desk.press(end_key)
  expect desk.selected_row() == "18:02:13.0 C3+13 B FILTER ON 1s TOO LATE"
  expect desk.shows("The camera faces the bare sun for 1s longer than its limit.")
  expect desk.shows("Clashes with Canon R5 with the 600mm on the tracker:")
  expect desk.shows("FAILS: 20 shots, 2 problems") and desk.shows("q quit")
}

// Each row is one person, however it's typed.
table Person | spellings: [Str] {
  myself     | ["", " ", "\u{a0}", "me", " Me ", "ME"]
  helper     | ["Helper 1", " helper 1 ", "HELPER 1"]
  another    | ["Helper1", "helper1", "HELPER1 "]
  emile      | ["Émile", "émile", "E\u{301}MILE"]
}

// A filter whose times are whole seconds.
data Duty { off_at: Near, on_at: Near, takes: Few, person: Person, spelling: Few }

fn Duty.filter(self) -> Filter {
  Filter {
    off_at: whole(@off_at),
    on_at: whole(@on_at),
    change_time: whole(@takes),
    bare_sun_limit: 10,
    changed_by: @person.spellings[@spelling % @person.spellings.size],
  }
}

// The seconds that are spent on taking it off, and on putting it back.
fn Duty.seconds(self, totality: Int) -> List<List<Int>> {
  [@off_at, max(totality + @on_at, @off_at + @takes)].map(
    start => List.filled_by(@takes, second => start + second)
  )
}

// Plays the changes second by second, and returns the camera that a row should name.
fn expected_clash(at: Size, seconds: [Int], duties: [Duty?], totality: Int) -> Size? {
  var found = List<(Int, Size)>()
  for other, entry in duties {
    duty = entry else continue
    if other == at or duty.person != duties[at]?.person { continue }
    for busy in duty.seconds(totality) {
      if busy.any(second => seconds.has(second)) { found.push((busy[0], other)) }
    }
  }

  found.min()?.1
}

test "a filter's row clashes just when its person is at another camera, and names that one" (
  duties: [Duty?; 6],
  totality: Few,
) {
  var cameras = List<Camera>()
  for at, duty in duties {
    cameras.push(Camera { name: "No.{at}", body: quick_body, filter: duty.map(it => it.filter()) })
  }

  var desk = desk_with(Plan { sites: [site_with(whole(totality * 3))], cameras })
  var failing = List<Size>()
  for cue in copy desk.app.fitted.scripts[0].cues {
    duty = duties[cue.camera] else panic("only a filter has rows")
    is_removal = cue.action is :remove_filter(_)
    seconds = duty.seconds(totality * 3)[if is_removal { 0 } else { 1 }]
    (start, end) = (seconds[0], seconds[0] + duty.takes)
    expect (cue.start, cue.end) == (whole(start), whole(end))

    clash = expected_clash(cue.camera, seconds, duties, totality * 3)
    status = if is_removal and start < -10 {
      " TOO EARLY"
    } else if end > if is_removal { 0 } else { totality * 3 + 10 } {
      " TOO LATE"
    } else if clash is none {
      " ok"
    } else {
      " CLASH"
    }

    expect desk.selected_row().ends_with(status)
    expect desk.shows("Clashes with") == (clash is not none)
    if clash is some(other) { expect desk.shows("Clashes with No.{other}:") }
    if status != " ok" { failing.push(cue.camera) }
    desk.press(down)
  }

  script = desk.app.fitted.scripts[0]
  expect script.total_tally().problems == failing.size
  for at in 0..duties.size {
    expect script.camera_tally(at).problems == failing.count(camera => camera == at)
  }
}

// Each camera has a filter, and a burst at C2.
fn desk_with_cameras(names: [Name]) -> Desk {
  bursts = [burst("Corona", :beginning, 0, 3)]
  cameras = names.map(name => Camera { name, body: quick_body, filter, bursts })
  desk_with(Plan { sites: [site_with(120)], cameras })
}

test "a rehearsal tells two cameras of the same make apart" {
  var desk = desk_with_cameras(["Canon R5 600mm", "Canon R5 24mm"])
  desk.press("r")
  expect desk.shows("Canon R5 600mm FILTER OFF") and desk.shows("Canon R5 24mm FILTER OFF")
}

test "wherever a cue is shown or edited, a camera's name of up to 20 columns is whole" {
  (count, stem) =
    (each(1..=5), each("A", "Canon R5 600m", "Canon R5 with 600mm", "望遠鏡の一眼レフ機"))
  names = List.filled_by(count, at => Name("{stem}{at}"))
  var desk = desk_with_cameras(names)
  for name in names {
    expect desk.shows("FILTER OFF, on {name}:")
    desk.press(down)
  }

  for name in names {
    desk.press("\r\t")
    expect desk.shows("{name}. Left and Right choose.")
    desk.press(escape)
    desk.press(down)
  }

  desk.press("r")
  expect desk.shows("{names[0]} FILTER OFF")
  for name in names { expect desk.shows("{name} ○ ready") }
}

// Each camera has a filter with its own helper, and no bursts.
fn desk_with_filters(names: [Name]) -> Desk {
  cameras = List.filled_by(names.size, at => {
    Camera { name: names[at], body: quick_body, filter: Filter { ..filter, changed_by: "{at}" } }
  })

  desk_with(Plan { sites: [site_with(120)], cameras })
}

// Returns what's between the two texts, in each line that has both.
fn Desk.texts_between(self, before: Str, after: Str) -> List<Text> {
  @frame.text().lines().filter_map(line => {
    rest = try line.cut_text(before).1
    (text, some(_)) = rest.cut_text(after) else return none
    Text(text.trim())
  })
}

fn Desk.names_in_table(self) -> List<Text> { @texts_between("C2-15", "FILTER OFF") }

// A camera with no bursts has nothing on its strip but two Fs.
fn Desk.names_by_strips(self) -> List<Text> {
  @frame.text().lines().filter_map(line => {
    Text((try (try line.strip_suffix("F")).trim_end().strip_suffix(" F")).trim())
  })
}

test "two cameras of one make can be told apart in the table and beside the strips" {
  (before, after) = each(("Canon R5", ""), ("Canon R5 with the", " on the tracker"))
  var desk = desk_with_filters(["{before} 600mm{after}", "{before} 200mm{after}"])
  var places = [desk.names_in_table(), desk.names_by_strips()].map(names => names)
  desk.press("r")
  places.push(desk.names_by_strips())
  for names in places {
    expect names is [first, second] and first.contains("600mm") and second.contains("200mm")
  }
}

test "the cameras page tells long names apart, and shows them whole if there's room" {
  names = ["600mm", "200mm"].map(lens => Name("Canon R5 with the {lens} on the tracker"))
  var desk = desk_with_filters(names)
  desk.press("3")
  expect desk.texts_between("", "1,000 frames") == ["Canon R5 with…600mm", "Canon R5 with…200mm"]
  desk.session.resize((120, 24))
  desk.press("")
  expect desk.texts_between("", "1,000 frames") == names.map(name => Text(name))
}

test "the cameras page shows each name as it's scrolled to" {
  var desk = desk_with_filters(List.filled_by(30, at => Name("No.{at}")))
  desk.press("3")
  for at in 0..30 {
    expect desk.selected_row().starts_with("No.{at} 1,000 frames")
    desk.press(down)
  }
}

test "the cameras page has the numbers that tell cameras apart" {
  var desk = desk_with_filters(["Wide", "Telephoto1OnTheTracker", "Telephoto2OnTheTracker"])
  expect desk.names_by_strips() == ["Wide", "#2 Tele…", "#3 Tele…"]
  desk.press("3")
  expect desk.shows("#1 Wide") and desk.shows("#2 Telephoto1") and desk.shows("#3 Telephoto2")
}

// Names that are made of these often begin alike, end alike, or differ only deep inside a word.
table Piece | text: Str {
  make      | "Canon R5"
  model     | " R6"
  long      | " 600mm"
  short     | " 200mm"
  mount     | " on the big tracker"
  joined    | "_telephoto_lens"
  one       | "1"
  two       | "2"
  wide      | "望遠鏡"
  dots      | "…"
}

// `shown` has what one place shows for each of these names, where it has `room` columns.
fn expect_told_apart(shown: [Text], names: [Name], room: Size, cameras_page: [Text]) {
  expect shown.size == names.size
  for at, name in names {
    expect not shown[at].is_blank()
    if tui.display_width(name) <= room { expect shown[at] == name }
    for other in 0..at {
      if names[other] != name { expect shown[other] != shown[at] }
    }

    if shown[at].starts_with("#") {
      expect cameras_page[at].starts_with(shown[at].cut(' ').0 + " ")
    }
  }
}

test "cameras with different names never look the same, and a name that fits is whole" (
  stem: List<Piece>,
  endings: [(Piece, Piece?, Piece?); 4],
  extra_columns: u8,
) {
  names = endings.map(((first, second, third)) => {
    pieces = stem.first_items(3) + [first] + [second, third].filter_map(piece => piece)
    Name(pieces.map(piece => piece.text).join("").trim())
  })

  var desk = desk_with_filters(names), listed = List<Text>()
  desk.session.resize((80 + Int(extra_columns) / 4, 24))
  desk.press("3")
  for _ in names {
    listed.push(desk.selected_row())
    desk.press(down)
  }

  desk.press("1")
  expect_told_apart(desk.names_in_table(), names, 10, listed)
  expect_told_apart(desk.names_by_strips(), names, 8, listed)
  desk.press("2")
  expect_told_apart(desk.texts_between("", "Keeps up:"), names, 20, listed)
  desk.press("r")
  expect_told_apart(desk.names_by_strips(), names, 8, listed)
  expect_told_apart(desk.texts_between("", "○ ready"), names, 20, listed)
  expect_told_apart(desk.texts_between("in 0:10.0", "FILTER OFF"), names, 20, listed)
}

test "the fourth camera's reminder isn't cut off" {
  var desk =
    desk_with_cameras(["Canon R5 600mm", "Canon R5 24mm", "Nikon Z8 400mm", "Nikon Z8 50mm"])
  desk.press("r")
  desk.wait(1h)
  expect squeezed(desk.frame.text()).contains("Nikon Z8 50mm.") and desk.shows("Enter")
}

test "the banner names every filter that's due, and the one that Enter confirms" {
  (count, length) = (each(1..=12), each(1, 8, 16))
  var desk = desk_with_cameras(List.filled_by(count, at => Name("{"x".repeat(length)}#{at}#")))
  desk.app.save_problem = "the disk is full"
  desk.press("r")
  desk.wait(1h)
  for confirmed in 0..count {
    (above_clock, _) = squeezed(desk.frame.text()).cut_text("since the sun returned")
    for at in 0..count { expect above_clock.contains("#{at}#") == (at >= confirmed) }
    expect above_clock.contains("Press Enter when it's on {"x".repeat(length)}#{confirmed}#")
    expect desk.shows("NOT SAVED")
    desk.press("\r")
  }
}

test "on any page, w offers script.txt for the chosen site, and Enter asks for that" {
  var desk = desk_with(example.plan())
  desk.press("{right}{each("1", "2", "3")}w")
  expect desk.shows("Write the script for Harbor wall") and desk.shows("File name script.txt")
  desk.press("\r")
  expect desk.app.mode is :writing_sheet(_, :wanted("script.txt"))
}

test "w does nothing with an empty plan, in a rehearsal or in a live run"
    with Clock = FakeClock { frozen: true } {
  var desk = desk_with(Plan {})
  (keys, title) = each(("", "A script needs a site"), ("xr", "Rehearsal"), ("xl0\r", "LIVE"))
  desk.press(keys)
  before = copy desk.app.mode
  desk.press("w")
  expect desk.app.mode == before and desk.shows(title) and not desk.shows("write")
}

test "the screen names a sheet until the next key, which does what it always does" {
  var desk = desk_with(example.plan())
  desk.app.written_sheet = "script.txt"
  desk.wait(1h)
  expect desk.shows("Wrote script.txt")
  (key, result) = each((right, "2/3"), ("3", "at each site"), ("z", "1/3"), (escape, "1/3"))
  desk.press(key)
  expect not desk.shows("script.txt") and desk.shows(result)
}

test "all of the list of keys can be read at 80 by 24, however full the screen is" {
  bursts = List.filled(5, burst("Corona", :middle, 0, 1))
  cameras = List.filled(12, Camera { name: "Tele", body: quick_body, filter, bursts })
  var desk = desk_with(Plan { sites: List.filled(30, site_with(120)), cameras })
  (keys, first_keys) = each(
    ("1", "right next site a add burst enter edit"),
    (down.repeat(12), "right next site a add burst enter edit d delete"),
    ("2", "a add site enter edit d delete"),
    ("3", "a add camera enter edit d delete"),
  )

  desk.press(keys)
  desk.app.save_problem = "the disk is full"
  desk.app.written_sheet = "script.txt"
  desk.press("")
  expect desk.shows("Wrote script.txt") and desk.shows("NOT SAVED")
  expect squeezed(desk.frame.text()).ends_with("{first_keys} r rehearse l live w write q quit")
}

test "a rehearsal of any script can be drawn at every step" (setup: Setup, columns: u8) {
  var desk = desk_with(Plan { sites: [setup.site()], cameras: [setup.camera()] })
  desk.session.resize((Int(columns), 24))
  desk.press("r")
  for _ in 0..30 { desk.wait(2500ms) }
}

test "any plan that the file can hold can be fitted, shown and rehearsed" (
  site: Site,
  camera: Camera,
) {
  few_bursts = Camera { ..camera, bursts: copy camera.bursts.first_items(3) }
  var desk = desk_with(Plan { sites: [site], cameras: [few_bursts] })
  for keys in [down, down, "2", "3", "r", right, right, right] {
    desk.press(keys)
    desk.wait(4s)
  }
}

test "no keys or clicks break the screen, at any size" (choices: List<u8>, columns: u8, rows: u8) {
  var desk = desk_with(example.plan())
  for step, choice in choices.first_items(40) {
    if step == 10 { desk.session.resize((Int(columns), Int(rows) / 4)) }
    events = desk.session.active_events()
    desk.session.send_event(events[choice % events.size])
    desk.wait(3s)
  }
}
