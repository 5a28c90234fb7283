// The table of what happens at the chosen site.
import extra/term_ui as ui
import ./app { App }
import ./camera { Camera }
import ./chart
import ./script { Cue, Script }
import ./script_table { Column }
import ./short_names { Place }
import ./site { Site }
import ./styles
import ./summaries
import ./wording

const columns = Column.all.map(column => ui.TableColumn {
  title: column.title,
  width: width(column),
  align: alignment(column),
})

table width(column: Column) -> ui.Length {
  :clock                   => :fixed(10)
  :tie or :shots or :value => :fit
  :camera                  => :at_most(Place.table_row.width)
  :what                    => :fill
  :status                  => :fixed(20)
}

fn alignment(column: Column) -> ui.Align {
  if column.is_number { :right } else { :left }
}

pub fn show(edit app: App) {
  fitted = app.fitted
  script = fitted.scripts.get(app.site_index) else return welcome()
  cameras = fitted.plan.cameras
  site_heading(script, app.site_index, fitted.scripts.size)
  selected = app.selected_cue()
  chart.show(script, cameras, selected?.camera else 0, selected?.start)
  names = short_names.of(cameras, :table_row)
  app.cue_index = ui.table_list("cues", columns, script.cues.size, app.cue_index, (row, column) => {
    cue = script.cues[row]
    cell(cue, cameras[cue.camera], names[cue.camera], script.site, Column.all[column])
  })

  ui.separator()
  if app.selected_cue() is some(cue) { details(cue, cameras) }
  if ui.is_pressed(:left) { app.step_site(-1) }
  if ui.is_pressed(:right, help: "next site") { app.step_site(1) }
}

fn welcome() {
  ui.column(height: :fill, gap: 1, padding: (2, 1), () => {
    ui.text("A script needs a site, with the times at which the sun disappears and returns.")
    ui.text("Press a to add one. Then add a camera, and then its bursts of exposures.")
  })
}

fn site_heading(script: Script, index: Size, count: Size) {
  site = script.site
  ui.row(gap: 2, () => {
    ui.label("◀ {index + 1}/{count} ▶ {site.name}", style: styles.heading, width: :fill)
    summaries.show(script.total_tally())
  })

  ui.label(wording.contacts(site))
}

fn cell(cue: Cue, camera: Camera, short_name: Str, site: Site, column: Column) {
  text: Text = if column == :camera { short_name } else { column.cell(cue, camera, site) }
  style = if column == :status { styles.of_verdict(cue.verdict()) } else { styles.of_cue(cue) }
  ui.label(text, style: style, align: alignment(column))
}

fn details(cue: Cue, cameras: [Camera]) {
  camera = cameras[cue.camera]
  style = styles.of_verdict(cue.verdict())
  ui.label("{wording.title(cue, camera)}, on {camera.name}: {wording.instruction(cue, camera)}")
  if wording.explanation(cue, camera) is some(line) { ui.label(line, style: style) }

  // This wraps, so that the other camera's name is whole.
  if cue.clash is some(other) { ui.text(wording.clash_warning(cameras[other]), style: style) }
}
