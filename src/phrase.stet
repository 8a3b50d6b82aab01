// Finds a "when:" phrase in a wording, however either is spaced or hyphenated. A gap is a run of
// spaces and hyphens. README.md gives the rules.
import unicode

// Both texts have to be comparison keys. A phrase counts even inside a longer word, since words
// inflect and compound, and some languages have no spaces. But "10% APR" doesn't mention "0% APR".
pub fn mentions(text: Str, phrase: Str) -> Bool {
  first = plain(phrase.chars.first() else return true)
  var follows_digit = false, follows_hyphen = false
  for (at, typed) in unicode.char_indices(text) {
    c = plain(typed)

    // A gap's first hyphen finds whatever a later one would, so a long gap is only tried once.
    can_start = not (follows_digit and c.is_digit()) and not (follows_hyphen and c == '-')
    if c == first and can_start and opens_with(text[at..], phrase) { return true }
    follows_digit = c.is_digit()
    follows_hyphen = c == '-' or (follows_hyphen and c == ' ')
  }

  false
}

fn opens_with(text: Str, phrase: Str) -> Bool {
  var rest = text, previous: Char? = none, has_gap = false
  for (at, typed) in unicode.char_indices(phrase) {
    wanted = plain(typed)
    is_at_end = at == 0 or at + typed.utf8_size() == phrase.size
    if is_in_gap(wanted) and not is_at_end {
      has_gap = true
      continue
    }

    // This stops short of a hyphen that the phrase starts or ends with.
    (gap, after) = unicode.split_prefix_where(rest, c => is_in_gap(plain(c)) and plain(c) != wanted)
    found = after.chars.first() else return false
    if plain(found) != wanted { return false }
    if previous is some(before) and not gaps_agree(before, wanted, has_gap, not gap.is_empty()) {
      return false
    }

    rest = after[found.utf8_size()..]
    previous = wanted
    has_gap = false
  }

  true
}

// Whether the wording may have or lack a gap between these two characters of the phrase.
fn gaps_agree(before: Char, after: Char, in_phrase: Bool, in_wording: Bool) -> Bool {
  if unicode.is_digit(before) and unicode.is_digit(after) { return in_wording == in_phrase }
  if is_letter(before) and is_letter(after) { return in_phrase or not in_wording }
  true
}

// An accent or a vowel sign that's a character of its own is still part of a letter.
fn is_letter(c: Char) -> Bool {
  unicode.is_letter(c) or unicode.category(c) is :nonspacing_mark | :spacing_mark
}

fn is_in_gap(c: Char) -> Bool { c is ' ' | '-' }

table plain(c: Char) -> Char {
  '\u{2010}'..='\u{2015}'  => '-'
  '\u{2018}' or '\u{2019}' => '\''
  else                     => c
}
