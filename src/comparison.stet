// Evens out text, so that two ways of typing the same thing compare as equal.
import unicode

// Two texts have the same key if they differ only in case, spacing, invisible characters or the
// form of a character, such as its width, or in their apostrophes and the dots on their i's.
pub fn comparison_key(text: Str) -> Text {
  // ASCII has no invisible characters or other forms.
  single_spaced(if text.is_ascii() { text.lower_ascii() } else { fold([text]) })
}

pub fn single_spaced(text: Str) -> Text { unicode.words(text).join(" ") }

// No character is joined to one in another of the text's pieces.
pub fn fold(pieces: [Str]) -> Text {
  var folded = "", previous = ' '
  for piece in pieces {
    var visible = ""
    visible.reserve(piece.size)
    for c in piece.chars {
      if c > '~' and unicode.is_default_ignorable(c) { continue }
      if are_separate_numbers(previous, c) { visible.push(' ') }
      visible.push_char(c)
      previous = c
    }

    // Full folding knows that the capitals of ß are SS. It may part an accent from its letter.
    folded.add(unicode.nfc(as_on_keyboard(unicode.fold_full(unicode.nfkc(visible)))))
  }

  folded
}

// NFKC spells ½ with the fraction slash, and folding spells İ as an i with a dot after it.
fn as_on_keyboard(take folded: Text) -> Text {
  if not folded.chars.any(c => c is '\u{2044}' | '‘' | '’' | 'ı' | '\u{307}') { return folded }
  var typed = "", is_on_i = false
  for c in folded.chars {
    match c {
      '\u{2044}' => typed.push('/')
      '‘' | '’' => typed.push('\'')
      'ı' => typed.push('i')
      '\u{307}' if is_on_i => {}
      else => typed.push_char(c)
    }

    // A mark below the letter comes before the dot.
    if unicode.category(c) is not :nonspacing_mark | :spacing_mark {
      is_on_i = c is 'i' | 'ı' | 'į' | 'ị' | 'ḭ'
    }
  }

  typed
}

// NFKC turns ①, ² and ㎡ into plain digits, which mustn't join the number beside them.
fn are_separate_numbers(left: Char, right: Char) -> Bool {
  if not (may_be_number(left) and may_be_number(right)) { return false }
  if digit_style(left) is some(style) and digit_style(right) == style { return false }
  (unicode.nfkc("{left}").char_list().last() is some(end) and unicode.is_digit(end))
    and (unicode.nfkc("{right}").char_list().first() is some(start) and unicode.is_digit(start))
}

fn may_be_number(c: Char) -> Bool {
  if c <= '~' { return c.is_digit() }
  unicode.category(c) is :decimal_number | :other_number | :other_symbol
}

type DigitStyle = plain | raised | lowered | circled

fn digit_style(c: Char) -> DigitStyle? {
  match c {
    '⁰' | '¹' | '²' | '³' | '⁴'..='⁹' => :raised
    '₀'..='₉' => :lowered
    '⓪' | '①'..='⑨' => :circled
    else => if unicode.is_digit(c) { :plain } else { none }
  }
}
