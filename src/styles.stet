// Color only repeats what the words say, so nothing is lost without it.
import extra/tui { Style }
import ./script { Cue, Verdict }

pub const heading = Style { bold: true }
pub const muted = Style { dim: true }
pub const alarm = Style { color: :red, bold: true }
pub const filter = Style { color: :magenta, bold: true }
pub const shooting = Style { color: :cyan }
pub const sunlight = Style { color: :yellow }
pub const marker = Style { color: :green, bold: true }

pub table of_verdict(verdict: Verdict) -> Style {
  :keeps_up   => Style { color: :green }
  :trimmed    => Style { color: :yellow }
  :fails_here => alarm
}

pub fn of_cue(cue: Cue) -> Style {
  match cue.action {
    :burst(_, :dropped(_)) => muted
    :burst(_, _) => Style {}
    :remove_filter(_) | :replace_filter(_) => filter
  }
}
