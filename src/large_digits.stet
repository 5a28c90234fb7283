// A clock face that can be read from behind a camera.
import extra/tui { Frame, Style }

pub const height = 5

table glyph(char: Char) -> [Str; 5] {
  '0'  => ["###", "# #", "# #", "# #", "###"]
  '1'  => [" # ", "## ", " # ", " # ", "###"]
  '2'  => ["###", "  #", "###", "#  ", "###"]
  '3'  => ["###", "  #", " ##", "  #", "###"]
  '4'  => ["# #", "# #", "###", "  #", "  #"]
  '5'  => ["###", "#  ", "###", "  #", "###"]
  '6'  => ["###", "#  ", "###", "# #", "###"]
  '7'  => ["###", "  #", "  #", "  #", "  #"]
  '8'  => ["###", "# #", "###", "# #", "###"]
  '9'  => ["###", "# #", "###", "  #", "###"]
  ':'  => [" ", "#", " ", "#", " "]
  '.'  => [" ", " ", " ", " ", "#"]
  else => [" ", " ", " ", " ", " "]
}

// A dot that's two cells wide is about square.
pub const square_dot = 2

// Returns the columns that the text takes, with the gap after its last character.
pub fn width(text: Str, dot_width: Size) -> Int {
  text.char_list().sum(char => glyph(char)[0].size + 1) * dot_width
}

pub fn draw(edit frame: Frame, text: Str, dot_width: Size, style: Style) {
  (blank, dot) = (" ".repeat(dot_width), "█".repeat(dot_width))
  var column = 0
  for char in text.chars {
    rows = glyph(char)
    for row, dots in rows {
      frame.put(column, row, dots.replace(" ", blank).replace("#", dot), style)
    }

    column += (rows[0].size + 1) * dot_width
  }
}
