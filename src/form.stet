// The fields of a form, as text that's being typed, and how each kind is read.

pub table Field  | label: Str           | hint: Str {
  name           | "Name"               | "Any name that you'll know in the dark."
  begins         | "Sun disappears"     | "Second contact (C2), as in 18:27:10.4."
  ends           | "Sun returns"        | "Third contact (C3), as in 18:29:14, within 12 hours of C2."
  utc_offset     | "Ahead of UTC"       | "As in +2, -5:30 or +0:00:01.5. At most 14 hours either way."
  frame_mb       | "Frame (MB)"         | "The size of one picture, from 0.001 to 1000000."
  buffer_mb      | "Buffer (MB)"        | "Memory for unwritten pictures, from one frame to 1000000."
  card_gb        | "Card (GB)"          | "Free space on the card, from 0.001 to 1000000."
  write_speed    | "Writes (MB/s)"      | "Speed from buffer to card, from 0.001 to 1000000."
  frame_gap      | "Frame gap (s)"      | "From one frame's end until the next can begin, 0 to 43200."
  has_filter     | "Solar filter"       | "Left and Right choose."
  off_at         | "Off at C2 (s)"      | "When to start taking it off. -15 is 15 seconds before C2."
  on_at          | "On at C3 (s)"       | "When to start putting it back. 10 is 10 seconds after C3."
  change_time    | "Change takes (s)"   | "How long your hands are on the filter, 0.001 to 43200."
  bare_sun_limit | "Bare sun limit (s)" | "How long it may be off before C2, and after C3, 0 to 43200."
  changed_by     | "Changed by"         | "Who changes this filter. Leave it blank for yourself."
  camera         | "Camera"             | "Left and Right choose."
  anchor         | "Tied to"            | "The beginning (C2), middle or end (C3) of totality."
  offset         | "Offset (s)"         | "From that moment, negative for before. At most 43200."
  exposures      | "Exposures"          | "Shutter speeds with spaces between, as in 1/500 1/30 0.5 2."
  repeats        | "Repeats"            | "How many times to go through the exposures, 1 to 9999."
  light          | "Needs"              | "Beads and diamond rings need only the filter off."
  priority       | "Value"              | "From 1 (dropped first) to 9, or r for required."
  may_wait       | "May wait (s)"       | "How much later than planned it may finish, 0 to 43200."
  file_name      | "File name"          | "With no slash. It goes in the folder that you started in."
}

pub type Input = typed(Text) | chosen(choices: List<Text>, Size)
pub data Entry { field: Field, input: Input }

// Why a form is still open after Enter.
pub type Complaint = check(Field) | not_written(reason: Text)

pub data Form { entries: List<Entry>, complaint: Complaint? = none }

// The field's hint says what it takes.
pub data Mistake { field: Field }

pub fn typed(field: Field, text: Str) -> Entry { Entry { field, input: :typed(text) } }

pub fn chosen(field: Field, take choices: List<Text>, choice: Size) -> Entry {
  Entry { field, input: :chosen(choices, choice) }
}

pub fn yes_or_no(field: Field, is_yes: Bool) -> Entry {
  chosen(field, ["yes", "no"], if is_yes { 0 } else { 1 })
}

// The row of cameras may have to cut their names short, so the hint spells out the chosen one.
pub fn Entry.hint(self) -> Text {
  match @input {
    :chosen(names, choice) if @field == :camera => "{names[choice]}. {@field.hint}"
    else => @field.hint
  }
}

fn Form.position(self, field: Field) -> Size {
  @entries.find_where(entry => entry.field == field) else panic("the form has that field")
}

fn Form.input(self, field: Field) -> read Input { @entries[@position(field)].input }

pub fn Form.text(self, field: Field) -> Str {
  :typed(text) = @input(field) else panic("that field is typed")
  text.trim()
}

pub fn Form.choice(self, field: Field) -> Size {
  :chosen(_, choice) = @input(field) else panic("that field is chosen")
  choice
}

// Reads an entry that `yes_or_no` made.
pub fn Form.is_yes(self, field: Field) -> Bool {
  :chosen(choices, choice) = @input(field) else panic("that field is chosen")
  choices[choice] == "yes"
}

// Reads a field with `parse`, and fails if that returns none.
pub fn Form.read<T: Owned>(self, field: Field, parse: fn(Str) -> T?) -> T {
  parse(@text(field)) else fail Mistake { field }
}

// The filter's fields only count if there's a filter.
pub fn Form.uses(self, field: Field) -> Bool {
  field is not :off_at | :on_at | :change_time | :bare_sun_limit | :changed_by
    or @is_yes(:has_filter)
}

// Returns whether the field that the form says to check has been put right, with those above it.
// `read_form` has to read the fields from the top down, and fail at the first mistake.
pub fn Form.is_put_right(self, read_form: fn() fails Mistake) -> Bool {
  some(:check(field)) = @complaint else return false
  read_form() catch first { return @position(first.field) > @position(field) }
  true
}
