// The state of the interface, and what the user can do to it. It uses no ports.
import ./plan { FittedPlan, Plan }
import ./script { Cue, Script }

pub table Page | key: Char | title: Str {
  script       | '1'       | "Script"
  sites        | '2'       | "Sites"
  cameras      | '3'       | "Cameras"
}

pub data App {
  // The state is copied for every event, so its large part is shared.
  fitted: Frozen<FittedPlan>,
  page: Page = :script,
  // Each of these is a position in its list, or 0 if the list is empty.
  site_index: Size = 0,
  camera_index: Size = 0,
  cue_index: Size = 0,
}

pub fn App.new(take plan: Plan) -> App { App { fitted: Frozen.of(FittedPlan.new(plan)) } }

pub fn App.plan(self) -> read Plan { @fitted.plan }

// The script at the chosen site, or none if there are no sites.
pub fn App.script(self) -> read Script? { @fitted.scripts.get(@site_index) }

pub fn App.selected_cue(self) -> Cue? { (try @script()).cues.get(@cue_index) }

// The same burst stays selected, wherever it falls at the new site.
pub fn App.choose_site(edit self, index: Size) {
  selected = @selected_cue()
  @site_index = index
  if selected is some(cue) { @select_cue(other => other.is_same_step(cue)) }
}

pub fn App.step_site(edit self, step: Int) {
  count = @plan().sites.size
  if count > 0 { @choose_site((@site_index + step).floor_mod(count)) }
}

fn App.select_cue(edit self, is_wanted: fn(Cue) -> Bool) {
  if @script() is some(script) and script.cues.find_where(is_wanted) is some(index) {
    @cue_index = index
  }
}
