// The table of candidate sites, and how each camera does at the chosen one.
import extra/term_ui as ui
import extra/tui { Style }
import ./app { App }
import ./camera { Camera }
import ./script { Script }
import ./short_names
import ./styles
import ./summaries
import ./times
import ./wording

table Column | title: Str | width: ui.Length | align: ui.Align {
  site       | "Site"     | :fill            | :left
  begins     | "C2"       | :fixed(10)       | :left
  ends       | "C3"       | :fixed(10)       | :left
  totality   | "Totality" | :fit             | :right
  shots      | "Shots"    | :fit             | :right
  verdict    | "Verdict"  | :fixed(22)       | :left
}

const columns =
  Column.all.map(it => ui.TableColumn { title: it.title, width: it.width, align: it.align })

pub fn show(edit app: App) {
  fitted = app.fitted
  (scripts, cameras) = (fitted.scripts[..], fitted.plan.cameras[..])
  ui.separator()
  app.choose_site(ui.table_list("sites", columns, scripts.size, app.site_index, (row, column) => {
    cell(scripts[row], cameras, Column.all[column])
  }))

  ui.separator()
  script = scripts.get(app.site_index) else return ui.label("There are no sites yet.")
  ui.label("At {script.site.name}", style: styles.heading)
  ui.column(
    height: :at_most(8),
    () => for index, name in short_names.of(cameras, :list) {
      summaries.show_named(name, script.camera_tally(index))
    },
  )
}

fn cell(script: Script, cameras: [Camera], column: Column) {
  site = script.site
  text: Text = match column {
    :site => site.name
    :begins => times.clock_text(site.begins)
    :ends => times.clock_text(site.clock_at(site.totality))
    :totality => times.stopwatch_text(site.totality)
    :shots => "{script.total_tally().shots}"
    :verdict => wording.site_verdict(script, cameras)
  }

  style = if column == :verdict {
    styles.of_verdict(script.total_tally().verdict())
  } else {
    Style {}
  }

  ui.label(text, style: style, align: column.align)
}
