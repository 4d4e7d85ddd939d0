// Writes on a picture, in capitals of 5 by 7 dots.
import text_search
import ./picture { Color, Picture }

const dots_across = 5
const dots_down = 7
const dot_size = 2
const advance = (dots_across + 1) * dot_size

pub const text_height = dots_down * dot_size

// A bit for each dot, row by row from the lowest bit.
type Glyph = u64

// The sheet has a line of characters above each seven lines of their dots.
const sheet: [u8] = embed "font.txt"
const glyphs: Map<Char, Glyph> = read_sheet(sheet.lines())

fn read_sheet(lines: List<[u8]>) -> Map<Char, Glyph> {
  var found = Map<Char, Glyph>()
  for block in lines.chunks(1 + dots_down) {
    for left in 0..block[0].size by dots_across + 1 {
      var glyph: Glyph = 0
      for dot in 0..dots_across * dots_down {
        if block[1 + dot / dots_across][left + dot % dots_across] == '#' { glyph |= u64(1) << dot }
      }

      found[Char(block[0][left])] = glyph
    }
  }

  found
}

// Accents are dropped, and any other character that the font lacks becomes a question mark.
fn spell(text: Str) -> List<Glyph> {
  capitals = text_search.fold(text).upper_ascii()
  capitals.char_list().map(char => glyphs.get(char) else glyphs['?'])
}

pub fn text_width(text: Str) -> Size { max(spell(text).size * advance - dot_size, 0) }

// Leaves out any letters that would pass the picture's right edge.
pub fn write(edit picture: Picture, text: Str, left: Int, top: Int, color: Color) {
  claim picture.keeps_rows(old picture, top, top + text_height)

  if top >= picture.bottom() or top + text_height <= picture.top { return }
  for index, glyph in spell(text) {
    invariant picture.keeps_rows(old picture, top, top + text_height)

    if left + (index + 1) * advance - dot_size > picture.width { return }
    for dot in 0..dots_across * dots_down {
      if (glyph >> dot) & 1 == 0 { continue }
      x = left + index * advance + dot % dots_across * dot_size
      picture.fill(x, top + dot / dots_across * dot_size, dot_size, dot_size, color)
    }
  }
}
