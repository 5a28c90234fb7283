// The table of cameras, and how the chosen one does at every site.
import extra/term_ui as ui
import ./app { App }
import ./camera { Camera }
import ./short_names
import ./styles
import ./summaries
import ./times { plain_text, signed_text }

table Column | title: Str   | width: ui.Length {
  name       | "Camera"     | :fill
  buffer     | "Buffer"     | :fit
  card       | "Card"       | :fit
  writes     | "Writes"     | :fit
  gap        | "Gap"        | :fit
  filter     | "Filter off" | :fit
}

const columns = Column.all.map(it => ui.TableColumn { title: it.title, width: it.width })

pub fn show(edit app: App) {
  fitted = app.fitted
  cameras = fitted.plan.cameras
  has_numbers = short_names.uses_numbers(cameras)
  ui.separator()
  app.camera_index = ui.table_list(
    "cameras",
    columns,
    cameras.size,
    app.camera_index,
    (row, column) => cell(row, cameras, has_numbers, Column.all[column]),
  )

  ui.separator()
  camera = cameras.get(app.camera_index) else return ui.label("There are no cameras yet.")
  ui.label("{camera.name} at each site", style: styles.heading)
  ui.column(
    height: :at_most(10),
    () => for script in fitted.scripts {
      summaries.show_named(script.site.name, script.camera_tally(app.camera_index))
    },
  )
}

fn cell(at: Size, cameras: [Camera], has_numbers: Bool, column: Column) {
  body = cameras[at].body
  match column {
    :name => ui.with_size((width, _) => {
      ui.label(short_names.on_cameras_page(at, cameras, width, has_numbers))
    })
    :buffer => figure(body.buffer_frames().with_noun("frame", "frames"))
    :card => figure(body.card_frames().with_noun("frame", "frames"))
    :writes => figure("{plain_text(body.write_time())}s each")
    :gap => figure("{plain_text(body.frame_gap)}s")
    :filter => ui.label(filter_times(cameras[at]))
  }
}

// The table parts its columns by one space, which is no more than parts a figure's own words. This
// adds another, so that "16 frames" doesn't run into "1,422 frames".
fn figure(text: Str) { ui.label("{text} ") }

fn filter_times(camera: Camera) -> Text {
  filter = camera.filter else return "no filter"
  "C2{signed_text(filter.off_at)} to C3{signed_text(filter.on_at)}"
}
