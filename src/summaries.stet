// A verdict with its counts, in that verdict's color, wherever the screen shows one.
import extra/term_ui as ui
import ./script { Tally }
import ./short_names { Place }
import ./styles
import ./wording

pub fn show(tally: Tally) {
  ui.label(wording.summary(tally), style: styles.of_verdict(tally.verdict()))
}

// A line in a list of cameras or of sites.
pub fn show_named(name: Str, tally: Tally) {
  ui.row(gap: 1, () => {
    ui.label(name, width: :fixed(Place.list.width))
    show(tally)
  })
}
