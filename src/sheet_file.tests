import file_details
import sim
import system { FakeDisk }
import ./example

with Fs, Disk, FileInfo, FileControl = FakeDisk.new()

expect ["", " ", "\u{3000}", "sheets/a.txt", "/a", "a/"].all(name => FileName.of(name) is none)

test "whatever fails during a write, the file holds the earlier sheet or the whole new one" {
  plan = PlanFile.open("plan.json")
  (earlier, later) = ("earlier\n".repeat(1000), "later\n".repeat(2000))
  save("script.txt", earlier, plan)

  is_written = simulate(() => sim.with_crashes(() => {
    save("script.txt", later, plan) catch _ { return false }
    true
  }))

  Disk.restart(Sim.below(9))
  found = io.read_text("script.txt")
  expect found == later or not is_written and found == earlier
}

test "a disk that fills up part of the way through keeps the earlier sheet, and nothing else" {
  plan = PlanFile.open("plan.json")
  save("script.txt", "earlier", plan)
  Fs.free_bytes = each(0, 1, 5000)
  expect save("script.txt", "later\n".repeat(2000), plan) fails io.Error { reason: :full, .. }
  expect io.read_text("script.txt") == "earlier" and io.list_names(".") == ["script.txt"]
}

test "a sheet never replaces the plan, however either is named" {
  io.make_folders("inner")
  file_details.make_symlink("plan.json", "link.json")
  path: Path = each("plan.json", "/here/plan.json", "inner/../plan.json", "link.json")
  var plan = PlanFile.open(path)
  plan.save(example.plan())
  expect save(each("plan.json", "link.json"), "sheet", plan) fails IsThePlan {}
  expect PlanFile.open("plan.json").saved_plan() == example.plan()
}

test "nor does it under other capitals, on a disk that ignores them" {
  Fs.ignores_case = true
  var plan = PlanFile.open("plan.json")
  plan.save(example.plan())
  expect save("PLAN.JSON", "sheet", plan) fails IsThePlan {}
}

test "a sheet doesn't take the name of a plan that's yet to be saved" {
  io.make_folders("inner")
  path: Path = each("plan.json", "/here/plan.json", "inner/../plan.json")
  expect save("plan.json", "sheet", PlanFile.open(path)) fails IsThePlan {}
}

test "if that plan is behind a link, the sheet can, but then the plan doesn't count as saved" {
  file_details.make_symlink("plan.json", "link.json")
  var plan = PlanFile.open("link.json")
  save("plan.json", "sheet", plan)
  expect plan.save(example.plan()) fails plan_file.ChangedElsewhere {}
}

test "a sheet may have the name of a plan that's in another folder, even one that has gone" {
  io.make_folders("plans")
  var plan = PlanFile.open("plans/plan.json")
  plan.save(example.plan())
  if each(true, false) { io.remove_tree("plans") }
  save("plan.json", "sheet", plan)
  expect io.read_text("plan.json") == "sheet"
}
