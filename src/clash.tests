import ./camera { Offset }
import ./example
import ./helpers { Setup, quick_body, site_with, usual_filter }
import ./script { Cue, Script }
import ./site { Name, Totality }
import ./wording

fn timed(off_at: Offset, on_at: Offset) -> Filter { Filter { ..usual_filter, off_at, on_at } }

fn by(person: Str) -> Filter { Filter { ..usual_filter, changed_by: person } }

// The cameras are A, B and C. Returns each row's status and clash, and then the site's verdict.
fn rows(filters: [Filter], totality: Totality = 120) -> List<Text> {
  cameras = List.filled_by(filters.size, at => {
    Camera { name: Name(["A", "B", "C"][at]), body: quick_body, filter: filters[at] }
  })

  script = Script.new(cameras, site_with(totality))
  var lines = script.cues.map(cue => {
    camera = cameras[cue.camera]
    other = cue.clash.map(at => ", {cameras[at].name}") else ""
    "{camera.name} {wording.title(cue, camera).trim_prefix("FILTER ")} {wording.status(cue)}{other}"
  })

  lines.push("{wording.site_verdict(script, cameras)} ({script.total_tally().problems})")
  lines
}

test "one change may begin just as another ends" {
  expect rows([timed(-19, 4), timed(-15, 8), timed(-11, 12)])
    == ["A OFF ok", "B OFF ok", "C OFF ok", "A ON ok", "B ON ok", "C ON ok", "Keeps up (0)"]
}

test "a millisecond of overlap fails just those two cameras" {
  expect rows([timed(-19, 4), timed(-15, 7.999), timed(-11, 12)]) == [
    "A OFF ok",
    "B OFF ok",
    "C OFF ok",
    "A ON CLASH, B",
    "B ON CLASH, A",
    "C ON ok",
    "FAILS: A, B (2)",
  ]
}

test "helpers can change filters at the same time, unless they're one person" {
  expect rows([usual_filter, by("Helper 1"), by("Helper 2")]).last() == "Keeps up (0)"
  expect rows([usual_filter, by("Helper 1"), by(" helper 1 ")]) == [
    "A OFF ok",
    "B OFF CLASH, C",
    "C OFF CLASH, B",
    "A ON ok",
    "B ON CLASH, C",
    "C ON CLASH, B",
    "FAILS: B, C (4)",
  ]
}

test "me is the same person as a blank, and no other name is" {
  expect rows([usual_filter, by(each("me", " Me ", "ME", "\u{a0}mE"))])
    == ["A OFF CLASH, B", "B OFF CLASH, A", "A ON CLASH, B", "B ON CLASH, A", "FAILS: A, B (4)"]
  expect rows([by(each("", "me")), by(each("Mel", "m e", "myself"))]).last() == "Keeps up (0)"
}

test "at a short totality, putting one filter back can clash with taking another off" {
  filters = [timed(-15, -8), timed(-6, 10)]
  expect rows(filters).last() == "Keeps up (0)"
  expect rows(filters, 4)
    == ["A OFF ok", "B OFF CLASH, A", "A ON CLASH, B", "B ON ok", "FAILS: A, B (2)"]
}

test "a change that's too late keeps that status in a clash, and is one problem" {
  expect rows([usual_filter, Filter { ..timed(-11, 13), change_time: 8 }])
    == ["A OFF ok", "B OFF ok", "A ON CLASH, B", "B ON 1s TOO LATE, A", "FAILS: A, B (2)"]
}

test "of several clashes, the one that starts first is named" {
  expect rows([timed(-15, 4), timed(-14, 8), timed(-16, 12)])[..3]
    == ["C OFF CLASH, A", "A OFF CLASH, C", "B OFF CLASH, C"]
}

test "the example has no clash" {
  plan = example.plan()
  scripts = plan.sites.map(site => Script.new(plan.cameras, site))
  expect scripts.map(script => script.total_tally().shots) == [135, 135, 91]
  expect scripts.all(script => script.cues.all(cue => cue.clash is none))
}

test "each camera has the shots and rows that it has alone, whoever changes its filter" (
  setups: [Setup; 3],
  is_helped: [Bool; 3],
) {
  site = setups[0].site()
  var cameras = setups.map(setup => setup.camera())
  alone = cameras.map(camera => Script.new([camera], site))
  for at, edit camera in cameras {
    if is_helped[at] and edit camera.filter is some(filter) { filter.changed_by = "Helper" }
  }

  together = Script.new(cameras, site)
  for at, script in alone {
    own = together.cues.filter(cue => cue.camera == at)
    expect own.map(cue => Cue { ..cue, camera: 0, clash: none }) == script.cues
    expect together.timelines[at] == script.timelines[0]
  }
}
