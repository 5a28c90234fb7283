// The text of the script's table, before it's fitted to a screen.
import ./camera { Camera }
import ./script { Cue }
import ./site { Site }
import ./times
import ./wording

pub table Column | title: Str | is_number: Bool {
  clock          | "Clock"    | false
  tie            | "Tied to"  | false
  camera         | "Camera"   | false
  what           | "What"     | false
  shots          | "Shots"    | true
  value          | "Value"    | true
  status         | "Status"   | false
}

pub fn Column.cell(self, cue: Cue, camera: Camera, site: Site) -> Text {
  burst = if cue.action is :burst(index, _) { camera.bursts.get(index) } else { none }
  match self {
    :clock => if cue.is_scheduled() { times.clock_text(site.clock_at(cue.start)) } else { "--" }
    :tie => wording.tie(cue, camera)
    :camera => camera.name
    :what => wording.title(cue, camera)
    :shots => burst.map(it => "{it.frame_count()}") else ""
    :value => burst.map(it => wording.priority(it)) else ""
    :status => wording.status(cue)
  }
}
