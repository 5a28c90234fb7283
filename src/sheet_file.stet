// Writes a sheet in the folder that the program was started in.
import file_changes { Snapshot }
import io
import unicode
import ./plan_file

pub type FileName = Text where not unicode.trim(it).is_empty() and not it.contains("/")

pub data IsThePlan {}

pub IsThePlan is Shown {
  fn text(self) -> LogLine { "that's the plan's own file" }
}

pub data IsAPlan {}

pub IsAPlan is Shown {
  fn text(self) -> LogLine { "that file is a plan" }
}

// Replaces the whole of any file with that name, or none of it. It never replaces a plan.
pub fn save(name: FileName, sheet: Str, plan_path: Path) {
  claim never uses files except [files.read, Snapshot.replace_if_unchanged]
  claim before Snapshot.replace_if_unchanged(_, target, _, _) {
    last is_same_place(target, plan_path) returned false
  }

  // A file is only replaced if it still holds what was read, and that wouldn't open as a plan.
  claim before Snapshot.replace_if_unchanged(seen, _, _, _) {
    if seen.bytes is some(contents) { not plan_file.is_plan(contents) }
  }

  claim if succeeds { Snapshot.replace_if_unchanged returned _ }

  path: Path = "./{name}"
  if is_same_place(path, plan_path) { fail IsThePlan {} }
  found = file_changes.snapshot(path)
  if found.bytes is some(contents) and plan_file.is_plan(contents) { fail IsAPlan {} }
  found.replace_if_unchanged(path, sheet)
}

// `is_within` is for a plan that isn't there yet.
fn is_same_place(path: Path, plan_path: Path) -> Bool {
  io.is_same_file(path, plan_path) or io.is_within(path, plan_path)
}
