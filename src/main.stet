// totality FILE
//
// Plans, rehearses and calls the photographs of a total eclipse. Each change is saved in FILE at
// once.
import cli
import file_changes { Snapshot }
import io
import screen_io { ScreenIo }
import terminal
import extra/term_ui as ui
import ./app { App }
import ./plan_file { PlanFile }
import ./sheet
import ./sheet_file { FileName }
import ./view

// Plans, rehearses and calls the photographs of a total eclipse, and keeps the plan in FILE.
data Options { file: cli.File }

Options is cli.Cli { file as "FILE" }

// How long the program has to finish after a signal such as SIGTERM.
const time_to_stop = 5s
const retry_interval = 2s

// There are just two ways to write a file, and each replaces it whole.
claim never uses files except [files.read, io.update, Snapshot.replace_if_unchanged]

// The first only writes the plan that the command line names, by a save that checks what it holds.
claim never uses io.update except [PlanFile.save]

claim before io.update(target, _, _, _) {
  any cli.read<Options>(_, _, _, _, _) returned options { target == options.file.path() }
}

// The second only writes a sheet, under one name in the starting folder.
claim never uses Snapshot.replace_if_unchanged except [sheet_file.save]

claim before Snapshot.replace_if_unchanged(_, target, _, _) {
  any name: FileName { target == in_starting_folder(name) }
}

// Only that claim uses this, so a slip in the sheet's own path can't change what it says.
fn in_starting_folder(name: FileName) -> Path { "./{name}" }

data State { app: App, file: PlanFile }

// A save that failed may have changed the file, so it's repeated even if the edit has been undone.
fn State.needs_saving(self) -> Bool {
  @app.plan() != @file.saved_plan() or @app.save_problem is not none
}

fn autosave(edit state: State, path: Path) {
  claim before io.update(target, _, _, _) { target == path }

  if not state.needs_saving() { return }
  if state.app.save_problem is not none and not ui.every("retry", retry_interval) { return }

  // A live run can't stand still while another copy has its turn at the file.
  wait = if state.app.mode is :live(_, _) { 0s } else { plan_file.longest_wait }
  state.app.save_problem = none
  state.file.save(path, state.app.plan(), wait) catch e { state.app.save_problem = "{e}" }
}

fn write_wanted_sheet(edit app: App, plan_path: Path) {
  // The screen never names a sheet that wasn't written, and writing one changes nothing in the
  // plan.
  claim app.written_sheet == old app.written_sheet or sheet_file.save returned _
  claim app.fitted == old app.fitted

  name = app.wanted_sheet.take() else return
  text = sheet.text(app.fitted.scripts[app.site_index], app.plan().cameras)
  sheet_file.save(name, text, plan_path) catch e {
    if edit app.mode is :filling_in(_, form) { form.complaint = :not_written("{e}") }
    return
  }

  app.mode = :browsing
  app.written_sheet = name
}

fn run_view(edit state: State, path: Path) -> ui.Ending {
  claim before io.update(target, _, _, _) { target == path }

  ui.run(edit state, (edit draft, edit provider) => with ui.View = edit provider {
    view.show(edit draft.app)
    if replace(edit draft.app.wants_bell, false) { ScreenIo.write("\x07") }
    autosave(edit draft, path)
    write_wanted_sheet(edit draft.app, path)
  })
}

// Takes over the terminal, runs the view until it ends, and then puts the terminal back.
fn run_on_screen(edit state: State, path: Path) -> ui.Ending {
  claim before io.update(target, _, _, _) { target == path }

  (ending, received) = terminal.full_screen(time_to_stop, screen => with ScreenIo = screen.io() {
    run_view(edit state, path)
  })

  // If a signal stopped the program, it exits by that signal once main has returned.
  if received is some(signal) { Signals.exit_with_signal(signal) }
  ending
}

fn main() -> u8 {
  options = cli.read<Options>("totality") catch e { return cli.report(e) }
  path = options.file.path()
  file = PlanFile.open(path) catch e { return io.report(1, "totality: can't read the plan: {e}") }

  var state = State { app: App.new(file.saved_plan()), file }
  ending = run_on_screen(edit state, path) catch e {
    return io.report(1, "totality: can't use the terminal: {e}")
  }

  if state.needs_saving() {
    state.file.save(path, state.app.plan()) catch e {
      Console.print(plan_file.encode(state.app.plan()))
      return io.report(1, "totality: can't save the plan, so it's printed above: {e}")
    }
  }

  match ending {
    :quit => 0
    :interrupted => 130  // as a shell reports Ctrl-C
  }
}
