import json
import ./camera { Offset }
import ./desk { desk_with, down, end_key }
import ./example
import ./helpers { Few, Near, Setup, burst, quick_body, site_with, usual_filter, whole }
import ./plan { Plan }
import ./script { Cue, Script }
import ./site { Name, Totality }
import ./wording

fn timed(off_at: Offset, on_at: Offset) -> Filter { Filter { ..usual_filter, off_at, on_at } }

fn by(person: Str) -> Filter { Filter { ..usual_filter, changed_by: person } }

// The cameras are A, B and C. Returns each row's status and clash, and then the site's verdict.
fn rows(filters: [Filter], totality: Totality = 120) -> List<Text> {
  cameras = List.filled_by(filters.size, at => {
    Camera { name: Name(["A", "B", "C"][at]), body: quick_body, filter: filters[at] }
  })

  script = Script.new(cameras, site_with(totality))
  var lines = script.cues.map(cue => {
    camera = cameras[cue.camera]
    other = cue.clash.map(at => ", {cameras[at].name}") else ""
    "{camera.name} {wording.title(cue, camera).trim_prefix("FILTER ")} {wording.status(cue)}{other}"
  })

  lines.push("{wording.site_verdict(script, cameras)} ({script.total_tally().problems})")
  lines
}

test "one filter change may begin just as another ends" {
  expect rows([timed(-19, 4), timed(-15, 8), timed(-11, 12)])
    == ["A OFF ok", "B OFF ok", "C OFF ok", "A ON ok", "B ON ok", "C ON ok", "Keeps up (0)"]
}

test "filter changes that overlap by a millisecond fail just their two cameras" {
  expect rows([timed(-19, 4), timed(-15, 7.999), timed(-11, 12)]) == [
    "A OFF ok",
    "B OFF ok",
    "C OFF ok",
    "A ON CLASH, B",
    "B ON CLASH, A",
    "C ON ok",
    "FAILS: A, B (2)",
  ]
}

test "helpers can change filters at the same time, unless they're one person" {
  expect rows([usual_filter, by("Helper 1"), by("Helper 2")]).last() == "Keeps up (0)"
  expect rows([usual_filter, by("Helper 1"), by(" helper 1 ")]) == [
    "A OFF ok",
    "B OFF CLASH, C",
    "C OFF CLASH, B",
    "A ON ok",
    "B ON CLASH, C",
    "C ON CLASH, B",
    "FAILS: B, C (4)",
  ]
}

test "a filter changed by me has the same person as a blank, and no other name does" {
  expect rows([usual_filter, by(each("me", " Me ", "ME", "\u{a0}mE"))])
    == ["A OFF CLASH, B", "B OFF CLASH, A", "A ON CLASH, B", "B ON CLASH, A", "FAILS: A, B (4)"]
  expect rows([by(each("", "me")), by(each("Mel", "m e", "myself"))]).last() == "Keeps up (0)"
}

test "at a short totality, putting one filter back can clash with taking another off" {
  filters = [timed(-15, -8), timed(-6, 10)]
  expect rows(filters).last() == "Keeps up (0)"
  expect rows(filters, 4)
    == ["A OFF ok", "B OFF CLASH, A", "A ON CLASH, B", "B ON ok", "FAILS: A, B (2)"]
}

test "a change that's too late keeps that status in a clash, and is one problem" {
  expect rows([usual_filter, Filter { ..timed(-11, 13), change_time: 8 }])
    == ["A OFF ok", "B OFF ok", "A ON CLASH, B", "B ON 1s TOO LATE, A", "FAILS: A, B (2)"]
}

test "of several clashes, the one that starts first is named" {
  expect rows([timed(-15, 4), timed(-14, 8), timed(-16, 12)])[..3]
    == ["C OFF CLASH, A", "A OFF CLASH, C", "B OFF CLASH, C"]
}

test "the example has no clash" {
  plan = example.plan()
  scripts = plan.sites.map(site => Script.new(plan.cameras, site))
  expect scripts.map(script => script.total_tally().shots) == [135, 135, 91]
  expect scripts.all(script => script.cues.all(cue => cue.clash is none))
}

test "each camera has the shots and rows that it has alone, whoever changes its filter" (
  setups: [Setup; 3],
  is_helped: [Bool; 3],
) {
  site = setups[0].site()
  var cameras = setups.map(setup => setup.camera())
  alone = cameras.map(camera => Script.new([camera], site))
  for at, edit camera in cameras {
    if is_helped[at] and edit camera.filter is some(filter) { filter.changed_by = "Helper" }
  }

  together = Script.new(cameras, site)
  for at, script in alone {
    own = together.cues.filter(cue => cue.camera == at)
    expect own.map(cue => Cue { ..cue, camera: 0, clash: none }) == script.cues
    expect together.timelines[at] == script.timelines[0]
  }
}

// Three cameras with the form's usual figures, as they were saved before there was a "Changed by".
fn three_cameras_in_an_old_file() -> Plan {
  body = `"frame_mb":30,"buffer_mb":600,"card_gb":64,"write_mb_per_second":60,"frame_gap":0.25`
  times = `"off_at":-15,"on_at":10,"change_time":4,"bare_sun_limit":20`
  cameras = ["A", "B", "C"].map(name => {
    `{"name":"` + name + `","body":{` + body + `},"filter":{` + times + `},"bursts":[]}`
  })

  site = `{"name":"Ridge","begins":64800,"totality":120}`
  json.decode_saved<Plan>(`{"sites":[` + site + `],"cameras":[` + cameras.join(",") + "]}")
}

test "three filters that one person has to change at once fail the site" {
  var desk = desk_with(three_cameras_in_an_old_file())
  expect desk.shows("FAILS: 0 shots, 6 problems")
  for (time, change) in [("17:59:45.0 C2-15", "OFF"), ("18:02:10.0 C3+10", "ON")] {
    for (name, other) in [("A", "B"), ("B", "A"), ("C", "A")] {
      expect desk.selected_row() == "{time} {name} FILTER {change} CLASH"
      expect desk.shows("Clashes with {other}:") and not desk.shows("On time")
      desk.press(down)
    }
  }
}

test "filters that clash still have their reminders, and each is confirmed by itself" {
  var desk = desk_with(three_cameras_in_an_old_file())
  desk.press("r")
  desk.wait(154s)
  expect not desk.shows("PUT THE FILTER BACK")
  desk.wait(1s)
  expect desk.shows("0:10.0 since the sun returned")
  for waiting in ["A, B, C", "B, C", "C"] {
    expect desk.shows("PUT THE FILTER BACK: {waiting}.")
    desk.press("\r")
  }

  expect not desk.shows("PUT THE FILTER BACK")
}

test "a late change in a clash gives both reasons, with the other camera's whole name" {
  var plan = three_cameras_in_an_old_file()
  plan.cameras.truncate(2)
  plan.cameras[0].name = "Canon R5 with the 600mm on the tracker"
  plan.cameras[1].filter = Filter { off_at: -11, on_at: 13, change_time: 8, bare_sun_limit: 20 }

  // The table is full, so the extra line takes one of its rows.
  plan.cameras[1].bursts = List.filled_by(20, at => burst("Corona", :beginning, whole(at * 2), 1))
  var desk = desk_with(plan)
  desk.press(end_key)
  expect desk.selected_row() == "18:02:13.0 C3+13 B FILTER ON 1s TOO LATE"
  expect desk.shows("The camera faces the bare sun for 1s longer than its limit.")
  expect desk.shows("Clashes with Canon R5 with the 600mm on the tracker:")
  expect desk.shows("FAILS: 20 shots, 2 problems") and desk.shows("q quit")
}

// Each row is one person, however it's typed.
table Person | spellings: [Str] {
  myself     | ["", " ", "\u{a0}", "me", " Me ", "ME"]
  helper     | ["Helper 1", " helper 1 ", "HELPER 1"]
  another    | ["Helper1", "helper1", "HELPER1 "]
  emile      | ["Émile", "émile", "E\u{301}MILE"]
}

// A filter whose times are whole seconds.
data Duty { off_at: Near, on_at: Near, takes: Few, person: Person, spelling: Few }

fn Duty.filter(self) -> Filter {
  Filter {
    off_at: whole(@off_at),
    on_at: whole(@on_at),
    change_time: whole(@takes),
    bare_sun_limit: 10,
    changed_by: @person.spellings[@spelling % @person.spellings.size],
  }
}

// The seconds that are spent on taking it off, and on putting it back.
fn Duty.seconds(self, totality: Int) -> List<List<Int>> {
  [@off_at, max(totality + @on_at, @off_at + @takes)].map(
    start => List.filled_by(@takes, second => start + second)
  )
}

// Plays the changes second by second, and returns the camera that a row should name.
fn expected_clash(at: Size, seconds: [Int], duties: [Duty?], totality: Int) -> Size? {
  var found = List<(Int, Size)>()
  for other, entry in duties {
    duty = entry else continue
    if other == at or duty.person != duties[at]?.person { continue }
    for busy in duty.seconds(totality) {
      if busy.any(second => seconds.has(second)) { found.push((busy[0], other)) }
    }
  }

  found.min()?.1
}

test "a filter's row clashes just when its person is at another camera, and names that one" (
  duties: [Duty?; 6],
  totality: Few,
) {
  var cameras = List<Camera>()
  for at, duty in duties {
    cameras.push(Camera { name: "No.{at}", body: quick_body, filter: duty.map(it => it.filter()) })
  }

  var desk = desk_with(Plan { sites: [site_with(whole(totality * 3))], cameras })
  var failing = List<Size>()
  for cue in copy desk.app.fitted.scripts[0].cues {
    duty = duties[cue.camera] else panic("only a filter has rows")
    is_removal = cue.action is :remove_filter(_)
    seconds = duty.seconds(totality * 3)[if is_removal { 0 } else { 1 }]
    (start, end) = (seconds[0], seconds[0] + duty.takes)
    expect (cue.start, cue.end) == (whole(start), whole(end))

    clash = expected_clash(cue.camera, seconds, duties, totality * 3)
    status = if is_removal and start < -10 {
      " TOO EARLY"
    } else if end > if is_removal { 0 } else { totality * 3 + 10 } {
      " TOO LATE"
    } else if clash is none {
      " ok"
    } else {
      " CLASH"
    }

    expect desk.selected_row().ends_with(status)
    expect desk.shows("Clashes with") == (clash is not none)
    if clash is some(other) { expect desk.shows("Clashes with No.{other}:") }
    if status != " ok" { failing.push(cue.camera) }
    desk.press(down)
  }

  script = desk.app.fitted.scripts[0]
  expect script.total_tally().problems == failing.size
  for at in 0..duties.size {
    expect script.camera_tally(at).problems == failing.count(camera => camera == at)
  }
}
