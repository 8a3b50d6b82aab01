// Takes the accents off a text, for finding a "when:" phrase or the brand.
import unicode

pub fn may_be_in(text: Str) -> Bool { text.chars.any(c => is_accent(c) or may_be_accented(c)) }

// A sign that isn't a letter, such as ≠ or ´, stays whole.
pub fn remove(text: Str) -> Text {
  var bare = ""
  bare.reserve(text.size)
  for c in text.chars {
    if is_accent(c) { continue }
    if not (may_be_accented(c) and unicode.is_letter(c)) {
      bare.push_char(c)
      continue
    }

    for piece in unicode.nfkd("{c}").chars {
      if not is_accent(piece) { bare.push_char(piece) }
    }
  }

  bare
}

fn is_accent(c: Char) -> Bool { c is '\u{300}'..='\u{36f}' }

// Taking a letter apart is slow, and no letter outside these ranges has an accent.
fn may_be_accented(c: Char) -> Bool {
  c is '\u{c0}'..='\u{4ff}' | '\u{1e00}'..='\u{1fff}' | '\u{212b}' | '\u{105c9}' | '\u{105e4}'
}
