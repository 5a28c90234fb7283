// A site's script as plain text, to print.
import printf
import unicode
import ./camera { Camera }
import ./script { Cue, Script }
import ./script_table { Column }
import ./site { Site }
import ./wording

pub fn text(script: Script, cameras: [Camera]) -> Text {
  heading = [
    printf.replace_control_chars(script.site.name),
    wording.summary(script.total_tally()),
    wording.contacts(script.site),
  ]

  alignments = Column.all.map(column => if column.is_number { unicode.Align.right } else { :left })
  "{heading.join("\n")}\n\n{unicode.format_table([titles()] + rows(script, cameras), alignments)}"
}

fn titles() -> List<Text> { Column.all.map(column => Text(column.title)) + ["Do"] }

fn rows(script: Script, cameras: [Camera]) -> List<List<Text>> {
  script.cues.map(cue => row(cue, cameras[cue.camera], script.site))
}

fn row(cue: Cue, camera: Camera, site: Site) -> List<Text> {
  Column.all.map(column => column.cell(cue, camera, site)) + [wording.instruction(cue, camera)]
}
