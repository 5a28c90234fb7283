// Keeps the plan in a JSON file.
import io
import json
import ./plan { Plan }

// How long a save waits for another run's. The screen is frozen meanwhile.
pub const longest_wait = 1s

pub data ChangedElsewhere {}

pub ChangedElsewhere is Shown {
  fn text(self) -> LogLine { "something else has changed the file" }
}

// What's known of the plan's file. Its path isn't kept here, where any event could change it, so
// main can prove which file each save writes.
pub type PlanFile {
  saved: Frozen<Plan>,
  // What the file may hold if nobody else has written it. A save that failed may have got there.
  own_contents: List<Frozen<List<u8>>>,
}

// A file that's missing counts as an empty plan, and isn't created until there's something to save.
pub fn PlanFile.open(path: Path) -> PlanFile {
  // A sheet spares the files that `is_plan` accepts, so no other may open.
  claim if succeeds {
    io.read failed io.Error { reason: :missing, .. }
      or any io.read(_, _) returned found { is_plan(found) }
  }

  contents = io.read(path) catch io.Error { reason: :missing, .. } {
    return PlanFile { saved: Frozen.of(Plan {}), own_contents: [] }
  }

  saved = Frozen.of(json.decode_saved<Plan>(contents))
  PlanFile { saved, own_contents: [Frozen.of(contents)] }
}

// Returns whether a file that holds this would open.
pub fn is_plan(contents: [u8]) -> Bool {
  _ = json.decode_saved<Plan>(contents) catch _ { return false }
  true
}

pub fn PlanFile.saved_plan(self) -> read Plan { @saved.value }

// Replaces the whole file or none of it, and refuses to overwrite someone else's changes.
pub fn PlanFile.save(edit self, path: Path, plan: Plan, wait: Duration = longest_wait) {
  claim never uses files except [io.update]
  claim before io.update(target, _, _, _) { target == path }

  // A plan that didn't reach the file never counts as saved, so it's tried again.
  claim if succeeds {
    io.update returned _ and @saved.value == plan
  } else {
    @saved.value == (old @saved).value
  }

  contents = Frozen.of(encode(plan).into_bytes())
  @own_contents.push_unique(contents)
  io.update(path, wait: wait, f: found => {
    if found is some(bytes) and not @own_contents.any(own => own.value == bytes) {
      fail ChangedElsewhere {}
    }

    contents.value
  })

  @saved = Frozen.of(plan)
  @own_contents = [contents]
}

pub fn encode(plan: Plan) -> Text { "{json.pretty(json.encode(plan))}\n" }
