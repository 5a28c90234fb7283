import clock { FakeClock }
import extra/tui
import ./desk { desk_with, down, escape, right, squeezed }
import ./example
import ./helpers { Setup, burst, filter, quick_body, site_with }
import ./plan { Plan }
import ./site { Name }

// The lines above the table's first row.
const top_lines = 5

fn lines_at(site: Site, cameras: [Camera]) -> List<Text> {
  text(Script.new(cameras, site), cameras).lines().map(line => Text(line))
}

// Only a gap of two spaces or more parts two cells, and an empty cell is left out.
fn cells(line: Str) -> Text {
  line.split_text("  ").map(cell => cell.trim()).filter(cell => not cell.is_empty()).join("|")
}

test "the sheet has the site's heading, and then every row with its instruction" {
  plan = example.plan()
  sheet = text(Script.new(plan.cameras, plan.sites[0]), plan.cameras)
  expect sheet.starts_with("""
    Center line
    Keeps up: 135 shots
    C2 18:27:10.0   MID 18:28:12.0   C3 18:29:14.0   Totality 2:04.0

    Clock       Tied to  Camera  What              Shots  Value  Status             Do
    18:26:46.0  C2-24    Tele    Last crescent         3      3  ok                 1/500 ×3 (takes 0.6s)
    """)

  expect sheet.ends_with("""
    18:29:23.0  C3+9     Tele    FILTER ON                       ok                 Put the solar filter back (takes 4s)

    """)

  expect sheet.lines().size == top_lines + 16
}

test "a dropped burst keeps its row on a sheet" {
  plan = example.plan()
  lines = lines_at(plan.sites[2], plan.cameras)
  expect lines[1] == "Trimmed: 91 shots, 4 bursts dropped" and lines.size == top_lines + 16
  expect cells(lines[top_lines + 6])
    == "--|C3-28|Tele|Outer corona|9|4|dropped: overlap|1/4 1 2 ×3 (takes 11.8s)"
}

test "the sheet for a plan with no cameras has just the headings" {
  lines = lines_at(site_with(120), [])
  expect lines.size == top_lines
  expect lines[top_lines - 1] == "Clock  Tied to  Camera  What  Shots  Value  Status  Do"
}

test "the sheet's rows are the screen's, each with the instruction from below the table" (
  first: Setup,
  second: Setup,
) {
  var cameras = [first.camera(), Camera { ..second.camera(), name: "Wide" }]
  for edit camera in cameras {
    for index, edit wish in camera.bursts { wish.name = "No.{index}" }
  }

  var desk = desk_with(Plan { sites: [first.site()], cameras: copy cameras })
  lines = lines_at(first.site(), cameras)
  expect desk.shows("▶ {lines[0]} {lines[1]}") and desk.shows(squeezed(lines[2]))
  expect lines.size == top_lines + desk.app.fitted.scripts[0].cues.size
  for line in lines[top_lines..] {
    instruction = squeezed(line).strip_prefix("{desk.selected_row()} ") else panic("{line} differs")
    expect desk.frame.text().lines().any(shown => shown.ends_with(": {instruction}"))
    desk.press(down)
  }
}

// The column in which `text` begins.
fn indent_of(line: Str, text: Str) -> Size { tui.display_width(line.cut_text(text).0) }

test "long, wide and accented names are whole on a sheet, and the columns after them line up" {
  name: Name = each("望遠鏡の一眼レフ機", "E\u{301}mile's", "🌒 R5", "x".repeat(500))
  cameras = [
    Camera { name, body: quick_body, bursts: [burst(name, :middle, 0, 1)] },
    Camera { name: "B", body: quick_body, filter },
  ]

  lines = lines_at(Site { ..site_with(120), name }, cameras)
  expect lines[0] == name
  expect cells(lines[top_lines + 1]) == "18:28:10.0|MID+0|{name}|{name}|1|5|ok|1 (takes 1s)"
  for line in lines[top_lines..] {
    expect indent_of(line, "ok") == indent_of(lines[top_lines - 1], "Status")
  }
}

test "no name in a plan's file can add a line, or send a command to a printer" {
  name: Name = "A{each("\n", "\r", "\t", "\x0c", "\x1b", "\u{85}", "\u{202e}")}B"
  camera = Camera { name, body: quick_body, bursts: [burst(name, :middle, 0, 1)] }
  lines = lines_at(Site { ..site_with(120), name }, [camera])
  expect lines.size == top_lines + 1 and lines[0] == "A\u{fffd}B"
  expect cells(lines[top_lines]) == "18:28:10.0|MID+0|A\u{fffd}B|A\u{fffd}B|1|5|ok|1 (takes 1s)"
}

test "on any page, w offers script.txt for the chosen site, and Enter asks for that" {
  var desk = desk_with(example.plan())
  desk.press("{right}{each("1", "2", "3")}w")
  expect desk.shows("Write the script for Harbor wall") and desk.shows("File name script.txt")
  desk.press("\r")
  expect desk.app.mode is :filling_in(:sheet, _) and desk.app.wanted_sheet == "script.txt"
}

test "w does nothing with an empty plan, in a rehearsal or in a live run"
    with Clock = FakeClock { frozen: true } {
  var desk = desk_with(Plan {})
  (keys, title) = each(("", "A script needs a site"), ("xr", "Rehearsal"), ("xl0\r", "LIVE"))
  desk.press(keys)
  before = copy desk.app.mode
  desk.press("w")
  expect desk.app.mode == before and desk.shows(title) and not desk.shows("write")
}

test "the screen names a sheet until the next key, which does what it always does" {
  var desk = desk_with(example.plan())
  desk.app.written_sheet = "script.txt"
  desk.wait(1h)
  expect desk.shows("Wrote script.txt")
  (key, result) = each((right, "2/3"), ("3", "at each site"), ("z", "1/3"), (escape, "1/3"))
  desk.press(key)
  expect not desk.shows("script.txt") and desk.shows(result)
}
