// A site's script as plain text, to print.
import printf
import unicode
import ./camera { Camera }
import ./script { Cue, Script }
import ./script_table { Column }
import ./site { Site }
import ./wording

pub fn text(script: Script, cameras: [Camera]) -> Text {
  heading = [
    printf.replace_control_chars(script.site.name),
    wording.summary(script.total_tally()),
    wording.contacts(script.site),
  ]

  alignments = Column.all.map(column => if column.is_number { unicode.Align.right } else { :left })
  "{heading.join("\n")}\n\n{unicode.format_table([titles()] + rows(script, cameras), alignments)}"
}

fn titles() -> List<Text> { Column.all.map(column => Text(column.title)) + ["Do"] }

spec fn is_row_of(cells: [Text], cue: Cue, camera: Camera, site: Site) -> Bool {
  cells.size == 8
    and cells[7] == wording.instruction(cue, camera)
    and every at in 0..7 { cells[at] == Column.all[at].cell(cue, camera, site) }
}

fn rows(script: Script, cameras: [Camera]) -> List<List<Text>> {
  // Each of the table's rows is there, in its place, with the table's cells and its instruction.
  claim result.size == script.cues.size
  claim every at, cue in script.cues {
    is_row_of(result[at], cue, cameras[cue.camera], script.site)
  }

  // Nobody is given a time for a burst that isn't taken, or told that a row which fails is ok.
  claim every at, cue in script.cues {
    if cue.action is :burst(_, :dropped(_) | :blocked(_, _)) { result[at][0] == "--" }
  }

  claim every at, cue in script.cues {
    if cue.verdict() != :keeps_up { result[at][6] != "ok" }
  }

  script.cues.map(cue => row(cue, cameras[cue.camera], script.site))
}

fn row(cue: Cue, camera: Camera, site: Site) -> List<Text> {
  Column.all.map(column => column.cell(cue, camera, site)) + [wording.instruction(cue, camera)]
}
