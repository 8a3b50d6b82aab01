// Evens out text, so that two ways of typing the same thing compare as equal.
import unicode

// Two texts have the same key if they differ only in case, spacing, invisible characters or the
// form of a character, such as its width, or in their apostrophes and the dots on their i's.
pub fn comparison_key(text: Str) -> Text {
  claim is_straightened(result.char_list())

  // ASCII has no invisible characters or other forms.
  folded = if text.is_ascii() { text.lower_ascii() } else { fold(separate_numbers(text)) }
  straighten_apostrophes(single_spaced(folded))
}

// The same, except that characters which a reader sees as separate are never joined into one.
pub fn unjoined_key(text: Str) -> Text {
  claim is_straightened(result.char_list())

  var folded = ""
  for character in unicode.graphemes(separate_numbers(text)) { folded.add(fold(character)) }
  straighten_apostrophes(single_spaced(folded))
}

fn single_spaced(take text: Text) -> Text {
  if is_single_spaced(text) { text } else { unicode.words(text).join(" ") }
}

fn is_single_spaced(text: Str) -> Bool {
  var previous = ' '
  for c in text.chars {
    if c.is_space() and (c != ' ' or previous == ' ') { return false }
    previous = c
  }

  previous != ' '
}

// Leaves out invisible characters, and gives the others one case and one form.
fn fold(text: Str) -> Text {
  has_invisible = text.chars.any(is_invisible)
  normal = if has_invisible { unicode.nfkc(remove_invisible(text)) } else { unicode.nfkc(text) }

  // Full folding knows that the capitals of ß are SS. It may part an accent from its letter, which
  // NFC puts back.
  unicode.nfc(use_plain_i(use_plain_slash(unicode.fold_full(normal))))
}

fn remove_invisible(text: Str) -> Text {
  var visible = ""
  visible.reserve(text.size)
  for c in text.chars {
    if not is_invisible(c) { visible.push_char(c) }
  }

  visible
}

fn is_invisible(c: Char) -> Bool { c > '~' and unicode.is_default_ignorable(c) }

// NFKC spells ½ with the fraction slash, where a writer would type 1/2.
fn use_plain_slash(take folded: Text) -> Text {
  if folded.contains("\u{2044}") { folded.replace("\u{2044}", "/") } else { folded }
}

// Turkish pairs i with İ, and ı with I, so all four have to be one letter. Folding leaves ı as it
// is, and spells İ as an i with a separate dot, U+0307.
fn use_plain_i(take folded: Text) -> Text {
  if not folded.chars.any(c => c is 'ı' | '\u{307}') { return folded }
  var plain = "", is_on_i = false
  for c in folded.chars {
    if c == '\u{307}' and is_on_i { continue }
    plain.push_char(if c == 'ı' { 'i' } else { c })

    // NFKC puts a mark below the letter before the dot, and joins it to the i where it can. That
    // gives į, ị or ḭ, so a dot after one of those is an İ's too.
    if unicode.category(c) is not :nonspacing_mark | :spacing_mark {
      is_on_i = c is 'i' | 'ı' | 'į' | 'ị' | 'ḭ'
    }
  }

  plain
}

pub spec fn is_straightened(chars: [Char]) -> Bool {
  every c in chars { c is not '‘' | '’' }
}

fn straighten_apostrophes(take text: Text) -> Text {
  claim is_straightened(result.char_list())

  if text.is_ascii() or not text.chars.any(c => c is '‘' | '’') { return text }
  var straight = ""
  straight.reserve(text.size)
  for c in text.chars {
    straight.push_char(if c is '‘' | '’' { '\'' } else { c })
  }

  straight
}

// NFKC turns ①, ² and ㎡ into plain digits, which mustn't join the number beside them. So this puts
// a space between the two, before they're folded.
fn separate_numbers(text: Str) -> Text {
  var spaced = "", copied = 0, last_number: Char? = none
  for (at, c) in unicode.char_indices(text) {
    if may_be_number(c) {
      if last_number is some(left) and are_separate_numbers(left, c) {
        spaced.add("{text[copied..at]} ")
        copied = at
      }

      last_number = c
    } else if last_number is not none and not is_invisible(c) {
      last_number = none
    }
  }

  spaced.add(text[copied..])
  spaced
}

fn are_separate_numbers(left: Char, right: Char) -> Bool {
  if digit_style(left) is some(style) and digit_style(right) == style { return false }
  (unicode.nfkc("{left}").char_list().last() is some(end) and unicode.is_digit(end))
    and (unicode.nfkc("{right}").char_list().first() is some(start) and unicode.is_digit(start))
}

fn may_be_number(c: Char) -> Bool {
  if c <= '~' { return c.is_digit() }
  unicode.category(c) is :decimal_number | :other_number | :other_symbol
}

type DigitStyle = plain | raised | lowered | circled

fn digit_style(c: Char) -> DigitStyle? {
  match c {
    '⁰' | '¹' | '²' | '³' | '⁴'..='⁹' => :raised
    '₀'..='₉' => :lowered
    '⓪' | '①'..='⑨' => :circled
    else => if unicode.is_digit(c) { :plain } else { none }
  }
}
