// The table of what happens at the chosen site.
import extra/term_ui as ui
import ./app { App }
import ./camera { Camera }
import ./chart
import ./script { Cue, Script }
import ./short_names { Place }
import ./site { Anchor, Site }
import ./styles
import ./times
import ./wording

const columns = [
  ui.TableColumn { title: "Clock", width: :fixed(10) },
  ui.TableColumn { title: "Tied to", width: :fit },
  ui.TableColumn { title: "Camera", width: :at_most(Place.table_row.width) },
  ui.TableColumn { title: "What" },
  ui.TableColumn { title: "Shots", width: :fit, align: :right },
  ui.TableColumn { title: "Value", width: :fit, align: :right },
  ui.TableColumn { title: "Status", width: :fixed(20) },
]

pub fn show(edit app: App) {
  fitted = app.fitted
  script = fitted.scripts.get(app.site_index) else return welcome()
  cameras = fitted.plan.cameras
  site_heading(script, app.site_index, fitted.scripts.size)
  selected = app.selected_cue()
  chart.show(script, cameras, selected?.camera else 0, selected?.start)
  names = short_names.of(cameras, :table_row)
  app.cue_index = ui.table_list("cues", columns, script.cues.size, app.cue_index, (row, column) => {
    cue = script.cues[row]
    cell(cue, cameras[cue.camera], names[cue.camera], script.site, column)
  })

  ui.separator()
  if app.selected_cue() is some(cue) { details(cue, cameras) }
  if ui.is_pressed(:left) { app.step_site(-1) }
  if ui.is_pressed(:right, help: "next site") { app.step_site(1) }
}

fn welcome() {
  ui.column(height: :fill, gap: 1, padding: (2, 1), () => {
    ui.text("A script needs a site, with the times at which the sun disappears and returns.")
    ui.text("Press a to add one. Then add a camera, and then its bursts of exposures.")
  })
}

fn site_heading(script: Script, index: Size, count: Size) {
  site = script.site
  tally = script.total_tally()
  ui.row(gap: 2, () => {
    ui.label("◀ {index + 1}/{count} ▶ {site.name}", style: styles.heading, width: :fill)
    ui.label(wording.summary(tally), style: styles.of_verdict(tally.verdict()))
  })

  contacts = Anchor.all.map(anchor => {
    "{anchor.label} {times.clock_text(site.clock_at(site.time_of(anchor)))}"
  })

  ui.label("{contacts.join("   ")}   Totality {times.stopwatch_text(site.totality)}")
}

fn cell(cue: Cue, camera: Camera, short_name: Str, site: Site, column: Size) {
  style = styles.of_cue(cue)
  burst = if cue.action is :burst(index, _) { camera.bursts.get(index) } else { none }
  match column {
    0 => {
      clock = if cue.is_scheduled() { times.clock_text(site.clock_at(cue.start)) } else { "--" }
      ui.label(clock, style: style)
    }
    1 => ui.label(wording.tie(cue, camera), style: style)
    2 => ui.label(short_name, style: style)
    3 => ui.label(wording.title(cue, camera), style: style)
    4 => ui.label(burst.map(it => "{it.frame_count()}") else "", style: style, align: :right)
    5 => ui.label(burst.map(it => wording.priority(it)) else "", style: style, align: :right)
    else => ui.label(wording.status(cue), style: styles.of_verdict(cue.verdict()))
  }
}

fn details(cue: Cue, cameras: [Camera]) {
  camera = cameras[cue.camera]
  style = styles.of_verdict(cue.verdict())
  ui.label("{wording.title(cue, camera)}, on {camera.name}: {wording.instruction(cue, camera)}")
  if wording.explanation(cue, camera) is some(line) { ui.label(line, style: style) }

  // This wraps, so that the other camera's name is whole.
  if cue.clash is some(other) { ui.text(wording.clash_warning(cameras[other]), style: style) }
}
