import sim
import system { FakeDisk }
import ./example

with Fs, Disk, FileInfo, FileControl = FakeDisk.new()

test "every plan reads back" (plan: Plan) { expect json.decode_saved<Plan>(encode(plan)) == plan }

test "whatever fails during a save, the file holds the old plan or the new one" {
  before = example.plan()
  after = Plan { ..before, sites: [] }
  var file = PlanFile.open("plan.json")
  file.save("plan.json", before)

  is_saved = simulate(() => sim.with_crashes(() => {
    var reopened = PlanFile.open("plan.json") catch _ { return false }
    reopened.save("plan.json", after) catch _ { return false }
    true
  }))

  Disk.restart(Sim.below(9))
  found = PlanFile.open("plan.json")
  expect found.saved_plan() == after or not is_saved and found.saved_plan() == before
}

test "a site that was saved before there were offsets has none" {
  saved = `{"sites":[{"name":"Ridge","begins":64800,"totality":120}],"cameras":[]}`
  expect json.decode_saved<Plan>(saved).sites[0].utc_offset is none
}
