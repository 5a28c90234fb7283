// A clock face that can be read from behind a camera.
import extra/tui { Frame, Style }

pub const height = 5

table glyph(char: Char) -> [Str; 5] {
  '0'  => ["###", "# #", "# #", "# #", "###"]
  '1'  => [" # ", "## ", " # ", " # ", "###"]
  '2'  => ["###", "  #", "###", "#  ", "###"]
  '3'  => ["###", "  #", " ##", "  #", "###"]
  '4'  => ["# #", "# #", "###", "  #", "  #"]
  '5'  => ["###", "#  ", "###", "  #", "###"]
  '6'  => ["###", "#  ", "###", "# #", "###"]
  '7'  => ["###", "  #", "  #", "  #", "  #"]
  '8'  => ["###", "# #", "###", "# #", "###"]
  '9'  => ["###", "# #", "###", "  #", "###"]
  ':'  => [" ", "#", " ", "#", " "]
  '.'  => [" ", " ", " ", " ", "#"]
  else => [" ", " ", " ", " ", " "]
}

// Each dot is two cells wide, which makes it about square. Returns the column after the text.
pub fn draw(edit frame: Frame, text: Str, style: Style) -> Int {
  var column = 0
  for char in text.chars {
    rows = glyph(char)
    for row, dots in rows {
      frame.put(column, row, dots.replace(" ", "  ").replace("#", "██"), style)
    }

    column += rows[0].size * 2 + 2
  }

  column
}
