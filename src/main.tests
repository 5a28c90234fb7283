// These tests run the real main on a simulated machine, where waiting takes no time.
import tasks
import extra/tui
import server/scenarios {
  HostProcess, becomes_true, main_host, read_file, run_command, start_command, write_file,
}
import ./desk { ctrl_c, ctrl_z, end_key, erase, escape, left, right, up }
import ./example
import ./helpers { utc }
import ./plan { FittedPlan }

fn screen(app: HostProcess) -> Text {
  var pane = tui.Pane.new(80, 24, 0)
  _ = pane.push(app.terminal_output().bytes)
  pane.frame(0).text()
}

// Types the keys, and waits for the screen to show the text.
fn press(app: HostProcess, keys: Str, expected: Str) {
  app.type_text(keys)
  expect becomes_true(5s, () => screen(app).contains(expected))
}

fn start() -> HostProcess {
  app = start_command("plan.json", has_terminal: true)
  press(app, "", "Two Minutes of Totality")
  app
}

test "a change survives a kill as soon as it's on the screen" with scenarios {
  scenarios.run(main, autostart: false, () => {
    first = start()
    press(first, "x", "Center line")
    first.signal(:kill)

    second = start()
    press(second, "", "Keeps up: 135 shots")
    second.type_text("q")
    expect second.wait_for_exit(1s) == 0
  })
}

test "who changes a filter is still known after quitting" with scenarios {
  scenarios.run(main, autostart: false, () => {
    to_last_field = "\t".repeat(11)
    first = start()
    press(first, "aRidge\t18:00:00\t18:02:00\r3aA\raB\raC\r", "FAILS: 0 shots, 2 problems")
    press(first, "\r{to_last_field}Helper 2\r", "Keeps up")
    press(first, "{up}\r{to_last_field}Helper 1\r1", "FILTER ON")
    first.type_text("q")
    expect first.wait_for_exit(1s) == 0

    second = start()
    press(second, "", "Keeps up: 0 shots")
    press(second, "3{end_key}\r{to_last_field}{erase} helper 1 \r1", "FAILS: 0 shots, 4 problems")
  })
}

test "Ctrl-C isn't a success, and an empty plan makes no file" with scenarios {
  scenarios.run(main, autostart: false, () => {
    app = start()
    app.type_text(ctrl_c)
    expect app.wait_for_exit(1s) == 130 and read_file("plan.json") is none
  })
}

test "two copies don't overwrite each other, and the one that loses prints its plan"
    with scenarios {
  scenarios.run(main, autostart: false, () => {
    first = start()
    second = start()
    press(first, "x", "Center line")
    press(second, "aRidge\t1:00:00\t1:02:00\r", "NOT SAVED: something else has changed the file")
    second.type_text("q")
    expect second.wait_for_exit(1s) == 1 and second.terminal_output().contains(`"name": "Ridge"`)
    expect read_file("plan.json") == plan_file.encode(example.plan())
  })
}

test "a full disk is reported, and the plan is saved once there's room" with scenarios {
  scenarios.run(main, autostart: false, () => {
    app = start()
    main_host().edit_disk(disk => disk.free_bytes = 0)
    press(app, "x", "NOT SAVED")
    main_host().edit_disk(disk => disk.free_bytes = 1_000_000)
    expect becomes_true(5s, () => not screen(app).contains("NOT SAVED"))
    expect read_file("plan.json") == plan_file.encode(example.plan())
  })
}

test "a plan that's waiting to be saved is saved when a signal stops the program" with scenarios {
  scenarios.run(main, autostart: false, () => {
    app = start()
    main_host().edit_disk(disk => disk.free_bytes = 0)
    press(app, "x", "NOT SAVED")
    main_host().edit_disk(disk => disk.free_bytes = 1_000_000)
    app.signal(:term)
    expect app.wait_for_exit(1s) == 143
    expect read_file("plan.json") == plan_file.encode(example.plan())
  })
}

test "a file that isn't a valid plan is left alone" with scenarios {
  good = plan_file.encode(example.plan())
  bad = each("shopping list", `{"shopping": []}`, good.replace(`"repeats": 3`, `"repeats": 0`))
  scenarios.run(main, autostart: false, () => {
    write_file("plan.json", bad)
    app = start_command("plan.json", has_terminal: true)
    expect app.wait_for_exit(1s) == 1 and read_file("plan.json") == bad
  })
}

fn bell_count(app: HostProcess) -> Int { app.terminal_output().count("\x07") }

test "a rehearsal keeps real time, and rings at a cue" with scenarios {
  scenarios.run(main, autostart: false, () => {
    app = start()
    press(app, "xr ", "0:34.0 until")
    app.type_text(" ")
    _ = tasks.sleep(9s)
    expect bell_count(app) == 0
    _ = tasks.sleep(2s)
    expect bell_count(app) == 1
  })
}

fn time_until(reading: Str) -> Duration {
  utc(reading) - main_host().run_function(() => Clock.now())
}

fn wait_until(reading: Str) { _ = tasks.sleep(time_until(reading)) }

// Opens the example as it was saved before there were offsets, once UTC reads this.
fn start_example_at(reading: Str) -> HostProcess {
  saved = plan_file.encode(example.plan())
  expect not saved.contains("utc_offset")
  write_file("plan.json", saved)
  app = start()
  main_host().move_clock(time_until(reading))
  app
}

test "a live run rings by the real clock, and its offset outlasts a new name" with scenarios {
  scenarios.run(main, autostart: false, () => {
    first = start_example_at("16:26:30")
    press(first, "l+2\r", "LIVE at Center line")
    first.type_text(" sr{left}{right}{ctrl_z}")
    wait_until("16:26:45.99")
    expect bell_count(first) == 0
    wait_until("16:26:46.06")
    expect bell_count(first) == 1
    press(first, escape, "Leave the live run?")
    press(first, "y2\r{erase}Ridge\r", "At Ridge")
    first.type_text("q")
    expect first.wait_for_exit(1s) == 0

    second = start()
    press(second, "l", "Ahead of UTC       +2 ")
    press(second, escape, "q quit")
    for (keys, shots) in [("", "135 shots"), (left, "91 shots"), (left, "135 shots")] {
      press(second, keys, shots)
    }

    press(second, "l", "Go live at Harbor wall")
    press(second, "\r", "Check Ahead of UTC.")
  })
}

test "each step of the offset survives a kill" with scenarios {
  scenarios.run(main, autostart: false, () => {
    first = start_example_at("18:27:00")
    press(first, "l-0:00:01.5\r+++", "UTC-0:00:01.2")
    first.signal(:kill)
    press(start(), "l", "-0:00:01.2")
  })
}

test "after the computer has slept, the bell rings once and then every two seconds" with scenarios {
  scenarios.run(main, autostart: false, () => {
    app = start_example_at("18:28:06")
    press(app, "l0\r", "of totality left")

    // Some computers' timers count the time asleep, and some don't.
    if each(true, false) {
      main_host().pause(time_until("18:29:40"))
    } else {
      main_host().move_clock(time_until("18:29:40"))
    }

    wait_until("18:29:40.06")
    expect screen(app).contains("PUT THE FILTER BACK: Tele.")
    expect screen(app).contains("0:26.0 since the sun returned") and bell_count(app) == 1
    _ = tasks.sleep(5s)
    expect bell_count(app) == 3
    app.type_text("\r")
    _ = tasks.sleep(5s)
    expect bell_count(app) == 3
  })
}

test "a live run goes on if its file has been changed, and leaves that alone" with scenarios {
  scenarios.run(main, autostart: false, () => {
    app = start_example_at("18:27:00")
    press(app, "{left}l0\r", "LIVE at Path's edge")
    write_file("plan.json", "changed")
    press(app, "+", "NOT SAVED: something else has changed the file")
    wait_until("18:27:27.16")
    expect screen(app).contains("18:27:27.2") and screen(app).contains("NOT SAVED")
    expect bell_count(app) == 1
    press(app, "q", "Stop the live run and quit?")
    app.type_text("y")
    expect app.wait_for_exit(1s) == 1 and read_file("plan.json") == "changed"
  })
}

test "a live run doesn't wait for another copy that's stuck in a save" with scenarios {
  scenarios.run(main, autostart: false, () => {
    app = start_example_at("18:26:40")
    press(app, "l0\r", "LIVE")
    other = start()
    wait_until("18:26:45")
    main_host().set_disk_fault(:slow(1m))
    other.type_text("dy")
    wait_until("18:26:45.5")
    main_host().set_disk_fault(:ok)
    app.type_text("+")
    wait_until("18:26:45.96")
    expect bell_count(app) == 1 and screen(app).contains("NOT SAVED")

    other.signal(:kill)
    expect becomes_true(5s, () => not screen(app).contains("NOT SAVED"))
    expect (read_file("plan.json") else "").contains(`"utc_offset": 0.100`)
  })
}

test "Ctrl-C quits a live run at once, even at a question" with scenarios {
  scenarios.run(main, autostart: false, () => {
    app = start_example_at("18:27:00")
    press(app, "l0\r{each("", "q")}", "LIVE")
    app.type_text(ctrl_c)
    expect app.wait_for_exit(1s) == 130
  })
}

fn sheet_of_example(site: Size) -> Text {
  fitted = FittedPlan.new(example.plan())
  sheet.text(fitted.scripts[site], fitted.plan.cameras)
}

fn file_names() -> List<Text> { main_host().run_function(() => io.list_names(".")) }

test "w writes the chosen site's sheet, and replaces it without asking" with scenarios {
  scenarios.run(main, autostart: false, () => {
    app = start()
    press(app, "xw\r", "Wrote script.txt")
    expect read_file("script.txt") == sheet_of_example(0)

    press(app, left, "Trimmed")
    expect not screen(app).contains("script.txt")
    press(app, "w\r", "Wrote script.txt")
    expect read_file("script.txt") == sheet_of_example(2)

    press(app, "{left}3w{erase}Harbor wall.txt\r", "Wrote Harbor wall.txt")
    expect read_file("Harbor wall.txt") == sheet_of_example(1)
    expect read_file("script.txt") == sheet_of_example(2)
    expect read_file("plan.json") == plan_file.encode(example.plan())
  })
}

test "a sheet is of the plan as it was at Enter, however fast the keys come" with scenarios {
  scenarios.run(main, autostart: false, () => {
    app = start()
    app.type_text("xdyw\rdy{right}q")
    expect app.wait_for_exit(5s) == 0
    text = read_file("script.txt") else panic("it was written")
    expect text.starts_with("Center line\nKeeps up: 132 shots\n")
    expect not text.contains("Last crescent") and text.contains("Shadow arrives")
  })
}

test "a blank name, a slash and Esc write no sheet" with scenarios {
  scenarios.run(main, autostart: false, () => {
    write_file("sheets/other.txt", "")
    app = start()
    press(app, "xw", "File name")
    before = file_names()
    press(app, each("{erase}\r", "{erase}  \r", "{erase}sheets/a.txt\r"), "Check File name.")
    press(app, "{erase}a.txt{escape}", "q quit")
    expect file_names() == before and read_file("sheets/a.txt") is none
    expect not screen(app).contains("Wrote")
  })
}

test "the sheet's form says why a folder or the plan can't be replaced, and takes another name"
    with scenarios {
  (name, reason) = each(("sheets", "it's a folder"), ("plan.json", "that's the plan's own file"))
  scenarios.run(main, autostart: false, () => {
    write_file("sheets/other.txt", "")
    app = start()
    press(app, "xw{erase}{name}\r", reason)
    expect read_file("plan.json") == plan_file.encode(example.plan())
    press(app, "{erase}a.txt\r", "Wrote a.txt")
    expect read_file("a.txt") == sheet_of_example(0) and not screen(app).contains("NOT WRITTEN")
  })
}

test "the sheet's form stays open and says so if the file is another plan, by any name"
    with scenarios {
  name = each("other.json", "script.txt")
  other = plan_file.encode(example.plan())
  scenarios.run(main, autostart: false, () => {
    write_file(name, other)
    app = start()
    press(app, "xw{erase}{name}\r", "NOT WRITTEN")
    expect screen(app).contains("that file is a plan") and screen(app).contains("File name")
    expect read_file(name) == other
  })
}

test "a sheet spares an empty plan, and its form then asks for a name and trims it" with scenarios {
  scenarios.run(main, autostart: false, () => {
    write_file("empty.json", "\{}")
    app = start()
    press(app, "xw{erase}empty.json\r", "NOT WRITTEN: that file is a plan")
    expect read_file("empty.json") == "\{}"
    press(app, "{erase}\r", "Check File name.")
    expect not screen(app).contains("NOT WRITTEN")
    press(app, "  a.txt  \r", "Wrote a.txt")
    expect read_file("a.txt") == sheet_of_example(0)
  })
}

test "a sheet replaces a file that isn't a plan without a question" with scenarios {
  earlier = each(sheet_of_example(2), "", "hello")
  scenarios.run(main, autostart: false, () => {
    write_file("script.txt", earlier)
    press(start(), "xw\r", "Wrote script.txt")
    expect read_file("script.txt") == sheet_of_example(0)
  })
}

test "a full disk keeps the earlier sheet, and only Enter tries again" with scenarios {
  scenarios.run(main, autostart: false, () => {
    app = start()
    press(app, "xw\r", "Wrote script.txt")
    main_host().edit_disk(disk => disk.free_bytes = 100)
    press(app, "{left}w\r", "NOT WRITTEN")
    main_host().edit_disk(disk => disk.free_bytes = 1_000_000)
    _ = tasks.sleep(5s)
    expect read_file("script.txt") == sheet_of_example(0) and not screen(app).contains("Wrote")
    press(app, "\r", "Wrote script.txt")
    expect read_file("script.txt") == sheet_of_example(2)
  })
}

test "a sheet of a failing site has its clashes, its blocked burst and whole names" with scenarios {
  (long, short) = ("Canon EOS R5 with the 600mm", "Canon EOS R5 with the 24mm")
  scenarios.run(main, autostart: false, () => {
    app = start()
    press(app, "aQuay\t23:59:30\t00:01:30\r3a{long}\ra{short}\r1", "4 problems")
    name = "Outer corona for the long composite"
    press(app, "a{name}\t\t\t\t{erase}200\t\t\t{erase}r\r", "5 problems")
    press(app, "w\r", "Wrote script.txt")
    expect read_file("script.txt") == """
      Quay
      FAILS: 0 shots, 5 problems
      C2 23:59:30.0   MID 00:00:30.0   C3 00:01:30.0   Totality 2:00.0

      Clock       Tied to  Camera                       What                                 Shots  Value  Status               Do
      23:59:15.0  C2-15    Canon EOS R5 with the 600mm  FILTER OFF                                         CLASH                Take the solar filter off (takes 4s)
      23:59:15.0  C2-15    Canon EOS R5 with the 24mm   FILTER OFF                                         CLASH                Take the solar filter off (takes 4s)
      --          MID+0    Canon EOS R5 with the 600mm  Outer corona for the long composite      1    req  BLOCKED: sun is out  200 (takes 200s)
      00:01:40.0  C3+10    Canon EOS R5 with the 600mm  FILTER ON                                          CLASH                Put the solar filter back (takes 4s)
      00:01:40.0  C3+10    Canon EOS R5 with the 24mm   FILTER ON                                          CLASH                Put the solar filter back (takes 4s)

      """
  })
}

test "the program says so if there's no terminal" with scenarios {
  scenarios.run(main, autostart: false, () => {
    result = run_command("plan.json")
    expect result.exit_code == 1 and result.stderr.contains("can't use the terminal")
  })
}
