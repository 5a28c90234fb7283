// What the screen shows, and what each key does.
import extra/term_ui as ui
import extra/tui { Style }
import ./app { App }
import ./times

const site_columns = [
  ui.TableColumn { title: "Site" },
  ui.TableColumn { title: "C2", width: :fixed(10) },
  ui.TableColumn { title: "C3", width: :fixed(10) },
  ui.TableColumn { title: "Totality", width: :fixed(8) },
]

pub fn show(edit app: App) {
  ui.label("Two Minutes of Totality", style: Style { bold: true })
  app.site_index = ui.table_list(
    "sites",
    site_columns,
    app.sites.size,
    app.site_index,
    (row, column) => {
      site = app.sites[row]
      ui.label(match column {
        0 => site.name
        1 => times.clock_text(site.begins)
        2 => times.clock_text(site.clock_at(site.totality))
        else => times.stopwatch_text(site.totality)
      })
    },
  )

  if ui.is_pressed(:char('q'), help: "quit") { ui.quit() }
  ui.key_help()
}
