// The frame around the pages, and the keys that work on all of them.
import extra/term_ui as ui
import extra/tui { Style }
import ./app { App, Page }
import ./cameras_page
import ./script_page
import ./sites_page
import ./styles

pub fn show(edit app: App) {
  title_bar(edit app)
  match app.page {
    :script => script_page.show(edit app)
    :sites => sites_page.show(edit app)
    :cameras => cameras_page.show(edit app)
  }

  if ui.is_pressed(:char('q'), help: "quit") { ui.quit() }
  ui.key_help()
}

fn title_bar(edit app: App) {
  ui.row(gap: 2, () => {
    ui.label("◉ Two Minutes of Totality", style: styles.heading, width: :fill)
    for page in Page.all {
      style = if page == app.page {
        Style { color: :cyan, bold: true, underline: true }
      } else {
        styles.muted
      }

      ui.label("{page.key} {page.title}", style: style)
      if ui.is_pressed(:char(page.key)) { app.page = page }
    }
  })
}
