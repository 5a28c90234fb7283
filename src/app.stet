// The state of the interface, and what the user can do to it. It uses no ports.
import ./countdown { Countdown }
import ./entries
import ./form { Field, Form }
import ./live_run { LiveRun }
import ./plan { FittedPlan, Item, Plan }
import ./script { Cue, Script }
import ./sheet_file { FileName }
import ./times { Seconds }
import ./utc_offset { UtcOffset }

pub table Page | key: Char | title: Str {
  script       | '1'       | "Script"
  sites        | '2'       | "Sites"
  cameras      | '3'       | "Cameras"
}

// What a form is for, and the position of what it replaces, unless it's for something new.
pub type Target = site(Size?) | camera(Size?) | burst((Size, Size)?)

pub data Editing { target: Target, form: Form, mistake: Field? = none }

// The ways out of a live run.
pub table Exit | question: Str {
  leave        | "Leave the live run?"
  quit         | "Stop the live run and quit?"
}

// How far the form for a sheet has got. Whoever has the files writes a sheet that's `wanted`, and
// then closes the form or says why it `failed`.
pub type SheetStep = typing(mistake: Field?) | wanted(FileName) | failed(reason: Text)

pub type Mode =
  | browsing
  | editing(Editing)
  | removing(Item)
  | rehearsing(Countdown, read_at: Duration)
  | going_live(Form, mistake: Field?)
  | live(LiveRun, asking: Exit?)
  | writing_sheet(Form, SheetStep)

pub data App {
  // The state is copied for every event, so its large part is shared.
  fitted: Frozen<FittedPlan>,
  mode: Mode = :browsing,
  page: Page = :script,
  // Each of these is a position in its list, or 0 if the list is empty.
  site_index: Size = 0,
  camera_index: Size = 0,
  cue_index: Size = 0,
  save_problem: Text? = none,
  // The screen names this until the next key.
  written_sheet: FileName? = none,
  // A cue or a filter calls for the bell. Whoever has the terminal rings it, and clears this.
  wants_bell: Bool = false,
}

pub fn App.new(take plan: Plan) -> App { App { fitted: Frozen.of(FittedPlan.new(plan)) } }

pub fn App.plan(self) -> read Plan { @fitted.plan }

// The script at the chosen site, or none if there are no sites.
pub fn App.script(self) -> read Script? { @fitted.scripts.get(@site_index) }

pub fn App.selected_cue(self) -> Cue? { (try @script()).cues.get(@cue_index) }

// The same burst stays selected, wherever it falls at the new site.
pub fn App.choose_site(edit self, index: Size) {
  selected = @selected_cue()
  @site_index = index
  if selected is some(cue) { @select_cue(other => other.is_same_step(cue)) }
}

pub fn App.step_site(edit self, step: Int) {
  count = @plan().sites.size
  if count > 0 { @choose_site((@site_index + step).floor_mod(count)) }
}

fn App.select_cue(edit self, is_wanted: fn(Cue) -> Bool) {
  if @script() is some(script) and script.cues.find_where(is_wanted) is some(index) {
    @cue_index = index
  }
}

// Refits every script, and moves any selection that has fallen off the end of its list.
pub fn App.set_plan(edit self, take plan: Plan) {
  claim @fitted.plan == old plan

  @fitted = Frozen.of(FittedPlan.new(plan))
  @site_index = nearest_position(@site_index, @plan().sites.size)
  @camera_index = nearest_position(@camera_index, @plan().cameras.size)
  @cue_index = nearest_position(@cue_index, @script()?.cues.size else 0)
}

fn nearest_position(index: Size, count: Size) -> Size {
  if count == 0 { 0 } else { min(index, count - 1) }
}

// A filter change is part of its camera.
pub fn App.selected_item(self) -> Item? {
  match @page {
    :sites => if @plan().sites.is_empty() { none } else { :site(@site_index) }
    :cameras => if @plan().cameras.is_empty() { none } else { :camera(@camera_index) }
    :script => {
      cue = try @selected_cue()
      if cue.action is :burst(index, _) { :burst(cue.camera, index) } else { :camera(cue.camera) }
    }
  }
}

// The script needs a site and a camera before it can have a burst, so those are asked for first.
pub fn App.next_addition(self) -> Target {
  match @page {
    :sites => :site(none)
    :cameras => :camera(none)
    :script if @plan().sites.is_empty() => :site(none)
    :script if @plan().cameras.is_empty() => :camera(none)
    :script => :burst(none)
  }
}

pub fn App.start_editing(edit self, item: Item) {
  @open_form(match item {
    :site(index) => :site(index)
    :camera(index) => :camera(index)
    :burst(camera, index) => :burst((camera, index))
  })
}

pub fn App.open_form(edit self, target: Target) {
  plan = @plan()
  form = match target {
    :site(place) => entries.site_form(place.map(index => plan.sites[index]))
    :camera(place) => entries.camera_form(place.map(index => plan.cameras[index]))
    :burst(none) =>
      entries.burst_form(none, plan.cameras, @selected_cue()?.camera else @camera_index)
    :burst(some((camera, index))) => {
      entries.burst_form(plan.cameras[camera].bursts[index], plan.cameras, camera)
    }
  }

  @mode = :editing(Editing { target, form })
}

// Puts what the form says in the plan, and selects it. After a mistake, nothing has changed.
pub fn App.accept(edit self, target: Target, form: Form) {
  claim if fails { @fitted.plan == old @fitted.plan }

  var plan = copy @plan()
  item = match target {
    :site(place) => plan.put_site(place, entries.read_site(form))
    :camera(place) => plan.put_camera(place, entries.read_camera(form))
    :burst(place) => plan.put_burst(place, form.choice(:camera), entries.read_burst(form))
  }

  selected = @selected_cue()
  @set_plan(plan)
  @mode = :browsing
  match item {
    :site(index) => @site_index = index
    :camera(index) => @camera_index = index
    :burst(camera, index) => return @select_cue(cue => {
      cue.camera == camera and cue.action is :burst(other, _) and other == index
    })
  }

  if selected is some(cue) { @select_cue(other => other.is_same_step(cue)) }
}

pub fn App.remove(edit self, item: Item) {
  var plan = copy @plan()
  plan.remove(item)
  @set_plan(plan)
  @mode = :browsing
}

pub fn App.open_live_form(edit self) {
  @mode = :going_live(entries.live_form(@plan().sites[@site_index]), none)
}

// Gives the chosen site the form's offset, and starts its run. After a mistake, nothing has
// changed.
pub fn App.go_live(edit self, form: Form, now: Moment) {
  claim if succeeds {
    @fitted.plan.is_with_offset(old @fitted.plan, @site_index, @live_offset())
  } else {
    @fitted.plan == old @fitted.plan
  }

  claim @fitted.scripts == old @fitted.scripts

  offset = entries.read_utc_offset(form)
  @set_offset(offset)
  @mode = :live(LiveRun.new(@fitted.scripts[@site_index], now, offset), none)
}

pub fn App.live_offset(self) -> UtcOffset {
  @plan().sites[@site_index].utc_offset else panic("a live run's site has an offset")
}

// A step that would take the offset past its limit does nothing.
pub fn App.step_offset(edit self, step: Seconds) {
  claim @fitted.plan == old @fitted.plan
    or @fitted.plan.is_with_offset(old @fitted.plan, @site_index, @live_offset())
  claim @fitted.scripts == old @fitted.scripts

  if UtcOffset.of(@live_offset() + step) is some(offset) { @set_offset(offset) }
}

fn App.set_offset(edit self, offset: UtcOffset) {
  index = @site_index
  @fitted.edit_value(fitted => fitted.set_offset(index, offset))
}
