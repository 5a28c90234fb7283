import file_details
import json
import sim
import system { FakeDisk }
import tasks
import ./example
import ./plan { Plan }
import ./plan_file { PlanFile }

with Fs, Disk, FileInfo, FileControl = FakeDisk.new()

expect ["", " ", "\u{3000}", "sheets/a.txt", "/a", "a/"].all(name => FileName.of(name) is none)

test "whatever fails during a write, the file holds the earlier sheet or the whole new one" {
  (earlier, later) = ("earlier\n".repeat(1000), "later\n".repeat(2000))
  save("script.txt", earlier, "plan.json")

  is_written = simulate(() => sim.with_crashes(() => {
    save("script.txt", later, "plan.json") catch _ { return false }
    true
  }))

  Disk.restart(Sim.below(9))
  found = io.read_text("script.txt")
  expect found == later or not is_written and found == earlier
}

test "a disk that fills up part of the way through keeps the earlier sheet, and nothing else" {
  save("script.txt", "earlier", "plan.json")
  Fs.free_bytes = each(0, 1, 5000)
  expect save("script.txt", "later\n".repeat(2000), "plan.json") fails io.Error {
    reason: :full,
    ..,
  }

  expect io.read_text("script.txt") == "earlier" and io.list_names(".") == ["script.txt"]
}

test "a sheet never replaces the plan, however either is named" {
  io.make_folders("inner")
  file_details.make_symlink("plan.json", "link.json")
  path: Path = each("plan.json", "/here/plan.json", "inner/../plan.json", "link.json")
  var plan = PlanFile.open(path)
  plan.save(path, example.plan())
  expect save(each("plan.json", "link.json"), "sheet", path) fails IsThePlan {}
  expect PlanFile.open("plan.json").saved_plan() == example.plan()
}

test "a sheet doesn't replace the plan under other capitals, on a disk that ignores them" {
  Fs.ignores_case = true
  var plan = PlanFile.open("plan.json")
  plan.save("plan.json", example.plan())
  expect save("PLAN.JSON", "sheet", "plan.json") fails IsThePlan {}
}

test "a sheet doesn't take the name of a plan that's yet to be saved" {
  io.make_folders("inner")
  path: Path = each("plan.json", "/here/plan.json", "inner/../plan.json")
  expect save("plan.json", "sheet", path) fails IsThePlan {}
}

test "if a sheet takes the name that an unsaved plan's link leads to, the plan's save fails" {
  file_details.make_symlink("plan.json", "link.json")
  var plan = PlanFile.open("link.json")
  save("plan.json", "sheet", "link.json")
  expect plan.save("link.json", example.plan()) fails plan_file.ChangedElsewhere {}
}

test "a sheet may have the name of a plan that's in another folder, even one that has gone" {
  io.make_folders("plans")
  var plan = PlanFile.open("plans/plan.json")
  plan.save("plans/plan.json", example.plan())
  if each(true, false) { io.remove_tree("plans") }
  save("plan.json", "sheet", "plans/plan.json")
  expect io.read_text("plan.json") == "sheet"
}

// What may have been done to a plan's file. After some of these, it still opens.
type Change = as_saved | on_one_line | padded | marked | cut_at(u16) | byte_set(u16, u8) | doubled

fn changed_file(plan: Plan, change: Change) -> List<u8> {
  var contents = plan_file.encode(plan).into_bytes()
  match change {
    :as_saved => {}
    :on_one_line => return json.encode(plan).into_bytes()
    :padded => return concat([" \r\n\t".repeat(5000), contents])
    :marked => return concat(["\u{feff}", contents])
    :cut_at(at) => contents.truncate(at % contents.size)
    :byte_set(at, byte) => contents[at % contents.size] = byte
    :doubled => return contents + contents
  }

  contents
}

fn would_open(path: Path) -> Bool {
  _ = PlanFile.open(path) catch _ { return false }
  true
}

test "a sheet replaces a file just if that wouldn't open as a plan" (other: Plan, change: Change) {
  contents = changed_file(other, change)
  io.save("script.txt", contents)
  is_kept = would_open("script.txt")
  _ = save("script.txt", "sheet", "plan.json") catch _ {}
  expect io.read("script.txt") == if is_kept { contents[..] } else { "sheet".bytes }
}

test "whatever fails, a sheet doesn't replace a plan, even one that's being saved meanwhile" {
  var other = PlanFile.open("other.json")
  is_there = each(true, false)
  if is_there { other.save("other.json", Plan {}) }
  (is_saved, _) = simulate(
    () => tasks.all(
      () => {
        other.save("other.json", example.plan()) catch _ { return false }
        true
      },
      () => save("other.json", "sheet", "plan.json") catch _ {},
    )
  )

  if is_there or is_saved { expect would_open("other.json") }
}
