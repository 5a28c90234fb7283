// The table of candidate sites.
import extra/term_ui as ui
import ./app { App }
import ./script { Script }
import ./times

const columns = [
  ui.TableColumn { title: "Site" },
  ui.TableColumn { title: "C2", width: :fixed(10) },
  ui.TableColumn { title: "C3", width: :fixed(10) },
  ui.TableColumn { title: "Totality", width: :fixed(8) },
]

pub fn show(edit app: App) {
  fitted = app.fitted
  scripts = fitted.scripts
  app.choose_site(ui.table_list("sites", columns, scripts.size, app.site_index, (row, column) => {
    cell(scripts[row], column)
  }))
}

fn cell(script: Script, column: Size) {
  site = script.site
  ui.label(match column {
    0 => site.name
    1 => times.clock_text(site.begins)
    2 => times.clock_text(site.clock_at(site.totality))
    else => times.stopwatch_text(site.totality)
  })
}
