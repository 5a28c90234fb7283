// The table of cameras, and how the chosen one does at every site.
import extra/term_ui as ui
import ./app { App }
import ./camera { Camera }
import ./short_names
import ./styles
import ./summaries
import ./times { plain_text, signed_text }

const columns = [
  ui.TableColumn { title: "Camera" },
  ui.TableColumn { title: "Buffer", width: :fit },
  ui.TableColumn { title: "Card", width: :fit },
  ui.TableColumn { title: "Writes", width: :fit },
  ui.TableColumn { title: "Gap", width: :fit },
  ui.TableColumn { title: "Filter off", width: :fit },
]

pub fn show(edit app: App) {
  fitted = app.fitted
  cameras = fitted.plan.cameras
  has_numbers = short_names.uses_numbers(cameras)
  ui.separator()
  app.camera_index = ui.table_list(
    "cameras",
    columns,
    cameras.size,
    app.camera_index,
    (row, column) => if column == 0 {
      ui.with_size((width, _) => {
        ui.label(short_names.on_cameras_page(row, cameras, width, has_numbers))
      })
    } else {
      ui.label(figure(cameras[row], column))
    },
  )

  ui.separator()
  camera = cameras.get(app.camera_index) else return ui.label("There are no cameras yet.")
  ui.label("{camera.name} at each site", style: styles.heading)
  ui.column(
    height: :at_most(10),
    () => for script in fitted.scripts {
      summaries.show_named(script.site.name, script.camera_tally(app.camera_index))
    },
  )
}

fn figure(camera: Camera, column: Size) -> Text {
  body = camera.body
  match column {
    1 => "{body.buffer_frames().with_noun("frame", "frames")} "
    2 => "{body.card_frames().with_noun("frame", "frames")} "
    3 => "{plain_text(body.write_time())}s each "
    4 => "{plain_text(body.frame_gap)}s "
    else => if camera.filter is some(filter) {
      "C2{signed_text(filter.off_at)} to C3{signed_text(filter.on_at)}"
    } else {
      "no filter"
    }
  }
}
