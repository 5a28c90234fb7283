// These tests run the real main on a simulated machine, where waiting takes no time.
import tasks
import extra/tui
import server/scenarios {
  HostProcess, becomes_true, main_host, read_file, run_command, start_command, write_file,
}
import ./example

fn screen(app: HostProcess) -> Text {
  var pane = tui.Pane.new(80, 24, 0)
  _ = pane.push(app.terminal_output().bytes)
  pane.frame(0).text()
}

// Types the keys, and waits for the screen to show the text.
fn press(app: HostProcess, keys: Str, expected: Str) {
  app.type_text(keys)
  expect becomes_true(5s, () => screen(app).contains(expected))
}

fn start() -> HostProcess {
  app = start_command("plan.json", has_terminal: true)
  press(app, "", "Two Minutes of Totality")
  app
}

test "a change survives a kill as soon as it's on the screen" with scenarios {
  scenarios.run(main, autostart: false, () => {
    first = start()
    press(first, "x", "Center line")
    first.signal(:kill)

    second = start()
    press(second, "", "Keeps up: 135 shots")
    second.type_text("q")
    expect second.wait_for_exit(1s) == 0
  })
}

test "who changes a filter is still known after quitting" with scenarios {
  scenarios.run(main, autostart: false, () => {
    to_last_field = "\t".repeat(11)
    first = start()
    press(first, "aRidge\t18:00:00\t18:02:00\r3aA\raB\raC\r", "FAILS: 0 shots, 2 problems")
    press(first, "\r{to_last_field}Helper 2\r", "Keeps up")
    press(first, "\x1b[A\r{to_last_field}Helper 1\r1", "FILTER ON")
    first.type_text("q")
    expect first.wait_for_exit(1s) == 0

    second = start()
    press(second, "", "Keeps up: 0 shots")
    press(second, "3\x1b[F\r{to_last_field}\x15 helper 1 \r1", "FAILS: 0 shots, 4 problems")
  })
}

test "Ctrl-C isn't a success, and an empty plan makes no file" with scenarios {
  scenarios.run(main, autostart: false, () => {
    app = start()
    app.type_text("\x03")
    expect app.wait_for_exit(1s) == 130 and read_file("plan.json") is none
  })
}

test "two copies don't overwrite each other, and the one that loses prints its plan"
    with scenarios {
  scenarios.run(main, autostart: false, () => {
    first = start()
    second = start()
    press(first, "x", "Center line")
    press(second, "aRidge\t1:00:00\t1:02:00\r", "NOT SAVED: something else has changed the file")
    second.type_text("q")
    expect second.wait_for_exit(1s) == 1 and second.terminal_output().contains(`"name": "Ridge"`)
    expect read_file("plan.json") == plan_file.encode(example.plan())
  })
}

test "a full disk is reported, and the plan is saved once there's room" with scenarios {
  scenarios.run(main, autostart: false, () => {
    app = start()
    main_host().edit_disk(disk => disk.free_bytes = 0)
    press(app, "x", "NOT SAVED")
    main_host().edit_disk(disk => disk.free_bytes = 1_000_000)
    expect becomes_true(5s, () => not screen(app).contains("NOT SAVED"))
    expect read_file("plan.json") == plan_file.encode(example.plan())
  })
}

test "a plan that's waiting to be saved is saved when a signal stops the program" with scenarios {
  scenarios.run(main, autostart: false, () => {
    app = start()
    main_host().edit_disk(disk => disk.free_bytes = 0)
    press(app, "x", "NOT SAVED")
    main_host().edit_disk(disk => disk.free_bytes = 1_000_000)
    app.signal(:term)
    expect app.wait_for_exit(1s) == 143
    expect read_file("plan.json") == plan_file.encode(example.plan())
  })
}

test "a file that isn't a valid plan is left alone" with scenarios {
  good = plan_file.encode(example.plan())
  bad = each("shopping list", `{"shopping": []}`, good.replace(`"repeats": 3`, `"repeats": 0`))
  scenarios.run(main, autostart: false, () => {
    write_file("plan.json", bad)
    app = start_command("plan.json", has_terminal: true)
    expect app.wait_for_exit(1s) == 1 and read_file("plan.json") == bad
  })
}

test "a rehearsal keeps real time, and rings at a cue" with scenarios {
  scenarios.run(main, autostart: false, () => {
    app = start()
    press(app, "xr ", "0:34.0 until")
    app.type_text(" ")
    _ = tasks.sleep(9s)
    expect not app.terminal_output().contains("\x07")
    _ = tasks.sleep(2s)
    expect app.terminal_output().count("\x07") == 1
  })
}

test "it says so if there's no terminal" with scenarios {
  scenarios.run(main, autostart: false, () => {
    result = run_command("plan.json")
    expect result.exit_code == 1 and result.stderr.contains("can't use the terminal")
  })
}
