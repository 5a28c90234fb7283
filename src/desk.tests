// Runs the view with no terminal, for the other tests.
import extra/term_ui as ui
import extra/tui
import ./app { App }
import ./camera { Camera }
import ./helpers { burst, filter, quick_body, site_with }
import ./plan { Plan }
import ./site { Name }
import ./view

// What a terminal sends for each of these keys.
pub const up = "\x1b[A"
pub const down = "\x1b[B"
pub const right = "\x1b[C"
pub const left = "\x1b[D"
pub const end_key = "\x1b[F"
pub const escape = "\x1b"
pub const erase = "\x15"  // Ctrl-U
pub const ctrl_c = "\x03"
pub const ctrl_l = "\x0c"
pub const ctrl_z = "\x1a"

// The app, on a screen with no terminal.
pub data Desk { app: App, session: ui.Session, frame: tui.Frame }

pub fn desk_with(take plan: Plan) -> Desk {
  var desk = Desk {
    app: App.new(plan),
    session: ui.Session.new((80, 24)),
    frame: tui.Frame.new((0, 0)),
  }

  desk.press("")
  desk
}

// Each camera has a filter, and a burst at C2.
pub fn desk_with_cameras(names: [Name]) -> Desk {
  bursts = [burst("Corona", :beginning, 0, 3)]
  cameras = names.map(name => Camera { name, body: quick_body, filter, bursts })
  desk_with(Plan { sites: [site_with(120)], cameras })
}

pub fn Desk.press(edit self, keys: Str) {
  @session.send_keys(keys)
  edit app = @app
  @frame = @session.render((edit provider) => with ui.View = edit provider { view.show(edit app) })
}

pub fn Desk.wait(edit self, time: Duration) {
  @session.advance(time)
  @press("")
}

pub fn squeezed(line: Str) -> Text { line.words().list().join(" ") }

// Runs of spaces count as one.
pub fn Desk.shows(self, text: Str) -> Bool {
  @frame.text().lines().any(line => squeezed(line).contains(text))
}

pub fn Desk.selected_row(self) -> Text { squeezed(ui.highlighted_text(@frame)) }

// A camera with no bursts has nothing on its strip but two Fs.
pub fn Desk.names_by_strips(self) -> List<Text> {
  @frame.text().lines().filter_map(line => {
    Text((try (try line.strip_suffix("F")).trim_end().strip_suffix(" F")).trim())
  })
}
