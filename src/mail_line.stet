// Keeps what people have typed from breaking a line of plain text, or reversing it.
import unicode

// Leaves no direction control, and no gap wider than a space, since that could wrap like a break.
pub fn squeezed(line: Str) -> Text {
  undirected = unicode.split_where(line, is_direction_control).join("")
  var text = "", rest: Str = undirected
  while not rest.is_empty() {
    (word, after_word) = unicode.split_prefix_where(rest, c => not is_blank(c))
    (gap, after_gap) = unicode.split_prefix_where(after_word, is_blank)
    text.add("{word}{squeezed_gap(gap)}")
    rest = after_gap
  }

  Text(unicode.trim(text))
}

// The tags of a flag such as Scotland's are the longest run that's ever needed.
const max_shapers = 8

// A gap that has no width keeps a character, such as the one that parts two Thai words.
fn squeezed_gap(gap: Str) -> Text {
  (shapers, rest) = unicode.split_prefix_where(gap, is_shaper)
  ending: Str = if rest.chars.any(is_spacer) { " " } else { first_chars(rest, 1) }
  "{first_chars(shapers, max_shapers)}{ending}"
}

fn first_chars(text: Str, count: Int) -> Str {
  var seen = 0
  for (at, _) in unicode.char_indices(text) {
    if seen == count { return text.first_bytes(at) }
    seen += 1
  }

  text
}

// These embed, override or isolate all that follows them.
fn is_direction_control(c: Char) -> Bool { c is '\u{202a}'..='\u{202e}' | '\u{2066}'..='\u{2069}' }

fn is_blank(c: Char) -> Bool {
  is_layout_mark = c is '\u{fff9}'..='\u{fffb}' | '\u{13430}'..='\u{13440}'
  is_spacer(c)
    or is_layout_mark
    or unicode.is_default_ignorable(c)
    or unicode.category(c) is :control
}

// Whether it's drawn blank, and takes up room or ends a line.
table is_spacer(c: Char) -> Bool {
  '\u{1c}'..='\u{1f}'        => true                            // ASCII's separators
  '\u{115f}' or '\u{1160}' or '\u{3164}' or '\u{ffa0}' => true  // Hangul fillers
  '\u{2800}'                 => true                            // Braille with no dots
  '\u{fffc}'                 => true                            // the place of an object
  '\u{13441}' or '\u{13442}' => true                            // blank hieroglyphs
  '\u{16fe4}' or '\u{1d159}' => true                            // a Khitan filler, a null notehead
  else                       => c.is_space()
}

// Whether it has no width, but changes how the character before it is drawn.
table is_shaper(c: Char) -> Bool {
  '\u{200c}' or '\u{200d}'              => true                 // joiners
  '\u{61c}' or '\u{200e}' or '\u{200f}' => true                 // marks that place punctuation
  '\u{180b}'..='\u{180d}' or '\u{180f}' => true                 // Mongolian variations
  '\u{fe00}'..='\u{fe0f}' or '\u{e0100}'..='\u{e01ef}' => true  // other variations
  '\u{e0020}'..='\u{e007f}'             => true                 // tags
  else                                  => false
}
