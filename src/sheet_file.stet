// Writes a sheet in the folder that the program was started in.
import io
import unicode
import ./plan_file { PlanFile }

pub type FileName = Text where not unicode.trim(it).is_empty() and not it.contains("/")

pub data IsThePlan {}

pub IsThePlan is Shown {
  fn text(self) -> LogLine { "that's the plan's own file" }
}

// Replaces the whole of any file with that name, or none of it. It never replaces the plan's.
pub fn save(name: FileName, sheet: Str, plan_file: PlanFile) {
  claim never uses files except [PlanFile.is_at, io.save]
  claim before io.save(target, _, _) { last PlanFile.is_at(plan_file, target) returned false }
  claim if succeeds { io.save returned _ }

  path: Path = "./{name}"
  if plan_file.is_at(path) { fail IsThePlan {} }
  io.save(path, sheet)
}
