// Each part of an emoji takes its own width, as it does in xterm and curses. Some distant terminals
// join the parts, so an emoji is sent without those that would change its width there.
import unicode

const joiner: Char = '\u{200d}'
const text_selector: Char = '\u{fe0e}'
const emoji_selector: Char = '\u{fe0f}'

// The first and last code point of each range.
const pictographs = unicode.property_ranges("Extended_Pictographic") else panic("it's a property")

// Says whether `char` is a selector, or a joiner that follows an emoji and not a letter.
pub fn is_left_out(glyph: Str, char: Char) -> Bool {
  if char == joiner {
    return glyph.char_list().any(each => is_pictograph(each) or is_tone(each))
  }

  char == text_selector or char == emoji_selector
}

pub fn is_tone(char: Char) -> Bool { char is '🏻'..='🏿' }

pub fn is_pictograph(char: Char) -> Bool {
  pictographs.chunks(2).any(range => range[0] <= Int(char) <= range[1])
}
