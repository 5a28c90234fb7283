// The state of the interface, and what the user can do to it. It uses no ports.
import ./camera { Burst, Camera }
import ./entries
import ./form { Form }
import ./live_run { LiveRun }
import ./plan { FittedPlan, Item, Plan }
import ./rehearsal { Rehearsal }
import ./script { Cue, Script }
import ./sheet_file { FileName }
import ./site { Site }
import ./times { Seconds }
import ./utc_offset { UtcOffset }

pub table Page | key: Char | title: Str {
  script       | '1'       | "Script"
  sites        | '2'       | "Sites"
  cameras      | '3'       | "Cameras"
}

// What a form puts in the plan, and the position of what that replaces, unless it's new.
pub type Target = site(Size?) | camera(Size?) | burst((Size, Size)?)

// What a form is for. A live run and a sheet are of the chosen site.
pub type Purpose = plan_item(Target) | live_run | sheet

// What a form with no mistake asks for.
pub type Request =
  | put_site(place: Size?, Site)
  | put_camera(place: Size?, Camera)
  | put_burst(place: (Size, Size)?, camera: Size, Burst)
  | go_live(UtcOffset)
  | write_sheet(FileName)

pub fn read_request(purpose: Purpose, form: Form) -> Request {
  match purpose {
    :plan_item(:site(place)) => :put_site(place, entries.read_site(form))
    :plan_item(:camera(place)) => :put_camera(place, entries.read_camera(form))
    :plan_item(:burst(place)) => :put_burst(place, form.choice(:camera), entries.read_burst(form))
    :live_run => :go_live(entries.read_utc_offset(form))
    :sheet => :write_sheet(entries.read_file_name(form))
  }
}

// The ways out of a live run.
pub table Exit | question: Str {
  leave        | "Leave the live run?"
  quit         | "Stop the live run and quit?"
}

pub type Mode =
  | browsing
  | filling_in(Purpose, Form)
  | removing(Item)
  | rehearsing(Rehearsal, read_at: Duration)
  | live(LiveRun, asking: Exit?)

pub data App {
  // The state is copied for every event, so its large part is shared.
  fitted: Frozen<FittedPlan>,
  mode: Mode = :browsing,
  page: Page = :script,
  // Each of these is a position in its list, or 0 if the list is empty.
  site_index: Size = 0,
  camera_index: Size = 0,
  cue_index: Size = 0,
  save_problem: Text? = none,
  // Whoever has the files writes this sheet, clears this, and closes the form or says why not.
  wanted_sheet: FileName? = none,
  // The screen names this until the next key.
  written_sheet: FileName? = none,
  // A cue or a filter calls for the bell. Whoever has the terminal rings it, and clears this.
  wants_bell: Bool = false,
}

pub fn App.new(take plan: Plan) -> App { App { fitted: Frozen.of(FittedPlan.new(plan)) } }

pub fn App.plan(self) -> read Plan { @fitted.plan }

// The script at the chosen site, or none if there are no sites.
pub fn App.script(self) -> read Script? { @fitted.scripts.get(@site_index) }

pub fn App.selected_cue(self) -> Cue? { (try @script()).cues.get(@cue_index) }

// The same burst stays selected, wherever it falls at the new site.
pub fn App.choose_site(edit self, index: Size) {
  selected = @selected_cue()
  @site_index = index
  if selected is some(cue) { @select_cue(other => other.is_same_step(cue)) }
}

pub fn App.step_site(edit self, step: Int) {
  count = @plan().sites.size
  if count > 0 { @choose_site((@site_index + step).floor_mod(count)) }
}

fn App.select_cue(edit self, is_wanted: fn(Cue) -> Bool) {
  if @script() is some(script) and script.cues.find_where(is_wanted) is some(index) {
    @cue_index = index
  }
}

// Refits every script, and moves any selection that has fallen off the end of its list.
pub fn App.set_plan(edit self, take plan: Plan) {
  claim @fitted.plan == old plan

  @fitted = Frozen.of(FittedPlan.new(plan))
  @site_index = nearest_position(@site_index, @plan().sites.size)
  @camera_index = nearest_position(@camera_index, @plan().cameras.size)
  @cue_index = nearest_position(@cue_index, @script()?.cues.size else 0)
}

fn nearest_position(index: Size, count: Size) -> Size {
  if count == 0 { 0 } else { min(index, count - 1) }
}

// A filter change is part of its camera.
pub fn App.selected_item(self) -> Item? {
  match @page {
    :sites => if @plan().sites.is_empty() { none } else { :site(@site_index) }
    :cameras => if @plan().cameras.is_empty() { none } else { :camera(@camera_index) }
    :script => {
      cue = try @selected_cue()
      if cue.action is :burst(index, _) { :burst(cue.camera, index) } else { :camera(cue.camera) }
    }
  }
}

// The script needs a site and a camera before it can have a burst, so those are asked for first.
pub fn App.next_addition(self) -> Target {
  match @page {
    :sites => :site(none)
    :cameras => :camera(none)
    :script if @plan().sites.is_empty() => :site(none)
    :script if @plan().cameras.is_empty() => :camera(none)
    :script => :burst(none)
  }
}

pub fn App.start_editing(edit self, item: Item) {
  @open_form(:plan_item(match item {
    :site(index) => :site(index)
    :camera(index) => :camera(index)
    :burst(camera, index) => :burst((camera, index))
  }))
}

pub fn App.open_form(edit self, purpose: Purpose) {
  plan = @plan()
  form = match purpose {
    :plan_item(:site(place)) => entries.site_form(place.map(index => plan.sites[index]))
    :plan_item(:camera(place)) => entries.camera_form(place.map(index => plan.cameras[index]))
    :plan_item(:burst(none)) =>
      entries.burst_form(none, plan.cameras, @selected_cue()?.camera else @camera_index)
    :plan_item(:burst(some((camera, index)))) =>
      entries.burst_form(plan.cameras[camera].bursts[index], plan.cameras, camera)
    :live_run => entries.live_form(plan.sites[@site_index])
    :sheet => entries.sheet_form()
  }

  @mode = :filling_in(purpose, form)
}

// Does what the form asks, or fails with its first mistake.
pub fn App.accept(edit self, purpose: Purpose, form: Form, now: Moment) {
  // After a mistake, neither the plan nor a script has changed.
  claim if fails { @fitted == old @fitted }

  // Starting a run changes no script, and nothing in the plan but the chosen site's offset.
  claim if succeeds and purpose is :live_run {
    @fitted.plan.is_with_offset(old @fitted.plan, @site_index, @live_offset())
      and @fitted.scripts == old @fitted.scripts
  }

  match read_request(purpose, form) {
    :put_site(place, site) => @put((edit plan) => plan.put_site(place, site))
    :put_camera(place, camera) => @put((edit plan) => plan.put_camera(place, camera))
    :put_burst(place, camera, burst) => @put((edit plan) => plan.put_burst(place, camera, burst))
    :go_live(offset) => @go_live(offset, now)
    :write_sheet(name) => @wanted_sheet = name
  }
}

// Puts something in the plan, closes its form and selects it.
fn App.put(edit self, put_in: fn(edit Plan) -> Item) {
  var plan = copy @plan()
  item = put_in(edit plan)
  selected = @selected_cue()
  @set_plan(plan)
  @mode = :browsing
  match item {
    :site(index) => @site_index = index
    :camera(index) => @camera_index = index
    :burst(camera, index) => return @select_cue(cue => {
      cue.camera == camera and cue.action is :burst(other, _) and other == index
    })
  }

  if selected is some(cue) { @select_cue(other => other.is_same_step(cue)) }
}

pub fn App.remove(edit self, item: Item) {
  var plan = copy @plan()
  plan.remove(item)
  @set_plan(plan)
  @mode = :browsing
}

// Gives the chosen site this offset, and starts its run.
fn App.go_live(edit self, offset: UtcOffset, now: Moment) {
  @set_offset(offset)
  @mode = :live(LiveRun.new(@fitted.scripts[@site_index], now, offset), none)
}

pub fn App.live_offset(self) -> UtcOffset {
  @plan().sites[@site_index].utc_offset else panic("a live run's site has an offset")
}

// A step that would take the offset past its limit does nothing.
pub fn App.step_offset(edit self, step: Seconds) {
  claim @fitted.plan == old @fitted.plan
    or @fitted.plan.is_with_offset(old @fitted.plan, @site_index, @live_offset())
  claim @fitted.scripts == old @fitted.scripts

  if UtcOffset.of(@live_offset() + step) is some(offset) { @set_offset(offset) }
}

fn App.set_offset(edit self, offset: UtcOffset) {
  index = @site_index
  @fitted.edit_value(fitted => fitted.set_offset(index, offset))
}
