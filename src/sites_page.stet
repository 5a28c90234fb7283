// The table of candidate sites, and how each camera does at the chosen one.
import extra/term_ui as ui
import ./app { App }
import ./camera { Camera }
import ./script { Script }
import ./short_names
import ./styles
import ./summaries
import ./times
import ./wording

const columns = [
  ui.TableColumn { title: "Site" },
  ui.TableColumn { title: "C2", width: :fixed(10) },
  ui.TableColumn { title: "C3", width: :fixed(10) },
  ui.TableColumn { title: "Totality", width: :fit, align: :right },
  ui.TableColumn { title: "Shots", width: :fit, align: :right },
  ui.TableColumn { title: "Verdict", width: :fixed(22) },
]

pub fn show(edit app: App) {
  fitted = app.fitted
  (scripts, cameras) = (fitted.scripts[..], fitted.plan.cameras[..])
  ui.separator()
  app.choose_site(ui.table_list("sites", columns, scripts.size, app.site_index, (row, column) => {
    cell(scripts[row], cameras, column)
  }))

  ui.separator()
  script = scripts.get(app.site_index) else return ui.label("There are no sites yet.")
  ui.label("At {script.site.name}", style: styles.heading)
  ui.column(
    height: :at_most(8),
    () => for index, name in short_names.of(cameras, :list) {
      summaries.show_named(name, script.camera_tally(index))
    },
  )
}

fn cell(script: Script, cameras: [Camera], column: Size) {
  site = script.site
  match column {
    0 => ui.label(site.name)
    1 => ui.label(times.clock_text(site.begins))
    2 => ui.label(times.clock_text(site.clock_at(site.totality)))
    3 => ui.label(times.stopwatch_text(site.totality), align: :right)
    4 => ui.label("{script.total_tally().shots}", align: :right)
    else => ui.label(
      wording.site_verdict(script, cameras),
      style: styles.of_verdict(script.total_tally().verdict()),
    )
  }
}
