// Finds a "when:" phrase in a wording, however either is spaced or hyphenated. A gap is a run of
// spaces and hyphens. README.md gives the rules.
part proofs/phrase

import unicode
import ./comparison { is_straightened }

// README.md's rules, for the claims. They share no function with the search below.
pub spec fn is_found(text: [Char], phrase: [Char]) -> Bool {
  phrase.size == 0 or any at in 0..text.size { is_found_at(text, at, phrase) }
}

spec fn is_found_at(text: [Char], at: Int, phrase: [Char]) -> Bool {
  lines_up(text, at, phrase, 0) and not is_mid_number(text, at)
}

spec fn is_mid_number(text: [Char], at: Int) -> Bool {
  0 < at < text.size and text[at - 1] is '0'..='9' and text[at] is '0'..='9'
}

// The phrase from `from` on is spelled by the text from `at` on.
spec fn lines_up(text: [Char], at: Int, phrase: [Char], from: Int) -> Bool {
  decreases phrase.size - from

  if not (0 <= at < text.size and 0 <= from < phrase.size) { return false }
  if not reads_as(text[at], phrase[from]) { return false }
  from == phrase.size - 1 or any next in from + 1..phrase.size {
    any later in at + 1..text.size {
      can_step(text, at, later, phrase, from, next) and lines_up(text, later, phrase, next)
    }
  }
}

// `next` is the phrase's next character that has to be there, and `later` may be its place.
spec fn can_step(text: [Char], at: Int, later: Int, phrase: [Char], from: Int, next: Int) -> Bool {
  0 <= at < later < text.size
    and 0 <= from < next < phrase.size
    and (next == phrase.size - 1 or not is_separator(phrase[next]))
    and is_gap(phrase, from + 1, next)
    and is_gap(text, at + 1, later)
    and may_be_spaced(phrase[from], phrase[next], next > from + 1, later > at + 1)
}

spec fn may_be_spaced(left: Char, right: Char, phrase_has_gap: Bool, text_has_gap: Bool) -> Bool {
  if is_separator(left) or is_separator(right) or is_apostrophe(left) or is_apostrophe(right) {
    return true
  }

  are_digits = unicode.is_digit(left) and unicode.is_digit(right)
  are_letters = is_part_of_letter(left) and is_part_of_letter(right)
  if phrase_has_gap {
    text_has_gap or not are_digits
  } else {
    not text_has_gap or not (are_digits or are_letters)
  }
}

spec fn is_gap(chars: [Char], start: Int, end: Int) -> Bool {
  0 <= start and end <= chars.size and every i in start..end { is_separator(chars[i]) }
}

spec fn reads_as(a: Char, b: Char) -> Bool {
  a == b or (is_hyphen(a) and is_hyphen(b)) or (is_apostrophe(a) and is_apostrophe(b))
}

spec fn is_hyphen(c: Char) -> Bool { c is '-' | '\u{2010}'..='\u{2015}' | '\u{2212}' }
spec fn is_apostrophe(c: Char) -> Bool { c is '\'' | '‘' | '’' }
spec fn is_separator(c: Char) -> Bool { c == ' ' or is_hyphen(c) }

spec fn is_part_of_letter(c: Char) -> Bool {
  unicode.is_letter(c) or unicode.category(c) is :nonspacing_mark | :spacing_mark
}

// The phrase is in the text at this offset, and doesn't start with a digit straight after another.
pub spec fn stands_at(text: Str, phrase: Str, at: Int) -> Bool {
  appears_at(text.bytes, phrase.bytes, at)
    and not (at > 0 and phrase.size > 0 and text[at - 1] is '0'..='9' and phrase[0] is '0'..='9')
}

// A comparison key, with a summary of its characters that settles most searches at a glance.
pub type Searchable { pub readonly chars: List<Char>, summary: u64 }
  claim @summary == summary_of(@chars)
  claim is_straightened(@chars)

spec fn summary_of(chars: [Char]) -> u64 {
  last = chars.last() else return 0
  summary_of(chars[..chars.size - 1]) | bit(last)
}

pub fn Searchable.new(key: Str) -> Searchable {
  proved require is_straightened(key.char_list())
  claim result.chars == key.char_list()

  chars = key.char_list()
  var summary: u64 = 0
  for c in chars { summary |= bit(c) }

  Searchable { chars, summary }
}

// A gap needn't be in the wording, so it has no bit.
fn bit(c: Char) -> u64 {
  if is_in_gap(plain(c)) { 0 } else { u64(1) << (Int(plain(c)) % 64) }
}

// A phrase counts even inside a longer word, since words inflect and compound, and some languages
// have no spaces. But "10% APR" doesn't mention "0% APR".
pub fn Searchable.mentions(self, phrase: Searchable) -> Bool {
  claim result == is_found(@chars, phrase.chars)

  proof found_phrase_is_in_summary(@chars, phrase.chars)
  (phrase.summary & ~@summary) == 0 and search(@chars, phrase.chars)
}

fn search(text: [Char], phrase: [Char]) -> Bool {
  proved require is_straightened(text) and is_straightened(phrase)
  claim result == is_found(text, phrase)

  first = plain(phrase.first() else return true)
  var follows_digit = false, follows_hyphen = false
  spec var hyphen = 0
  for at, typed in text {
    invariant follows_digit == (at > 0 and text[at - 1] is '0'..='9')
    invariant every i in 0..at { not is_found_at(text, i, phrase) }
    invariant if follows_hyphen {
      0 <= hyphen < at and is_hyphen(text[hyphen]) and is_gap(text, hyphen, at)
    }

    c = plain(typed)

    // A gap's first hyphen finds whatever a later one would, so a long gap is only tried once.
    can_start = not (follows_digit and c.is_digit()) and not (follows_hyphen and c == '-')
    if c == first and can_start and opens_with(text, at, phrase) { return true }

    if c == '-' {
      spec hyphen = at
    }

    follows_digit = c.is_digit()
    follows_hyphen = c == '-' or (follows_hyphen and c == ' ')
  }

  false
}

fn opens_with(text: [Char], start: Int, phrase: [Char]) -> Bool {
  proved require is_straightened(text) and is_straightened(phrase)
  proved require 0 <= start < text.size and phrase.size > 0 and reads_as(text[start], phrase[0])
  claim result == lines_up(text, start, phrase, 0)

  var at = start, from = 0
  while from < phrase.size - 1 {
    // Taking the nearest place for each character never loses a match.
    invariant lines_up(text, start, phrase, 0) == lines_up(text, at, phrase, from)

    (at, from) = step(text, at, phrase, from) else return false
  }

  true
}

// Finds the phrase's next character that has to be there, and returns its place in each.
fn step(text: [Char], at: Int, phrase: [Char], from: Int) -> (Int, Int)? {
  proved require is_straightened(text) and is_straightened(phrase)
  proved require 0 <= at < text.size
    and 0 <= from < phrase.size - 1
    and reads_as(text[at], phrase[from])
  claim if result is some((later, next)) {
    can_step(text, at, later, phrase, from, next) and reads_as(text[later], phrase[next])
  }

  claim lines_up(text, at, phrase, from)
    == (result is some((later, next)) and lines_up(text, later, phrase, next))

  var next = from + 1, later = at + 1
  while next < phrase.size - 1 and is_in_gap(plain(phrase[next])) {
    invariant from < next < phrase.size and is_gap(phrase, from + 1, next)

    next += 1
  }

  wanted = plain(phrase[next])

  // This stops short of a hyphen that the phrase ends with.
  while later < text.size and is_in_gap(plain(text[later])) and plain(text[later]) != wanted {
    later += 1
  }

  prove every n in from + 1..phrase.size {
    every l in at + 1..text.size {
      if can_step(text, at, l, phrase, from, n) and lines_up(text, l, phrase, n) {
        n == next
          and later < text.size
          and reads_as(text[later], phrase[next])
          and (l == later or (later < l and is_separator(phrase[next])))
      }
    }
  }

  if later == text.size or plain(text[later]) != wanted { return none }
  if not gaps_agree(plain(phrase[from]), wanted, next > from + 1, later > at + 1) { return none }
  (later, next)
}

// Whether the wording may have or lack a gap between these two characters of the phrase.
fn gaps_agree(before: Char, after: Char, in_phrase: Bool, in_wording: Bool) -> Bool {
  if unicode.is_digit(before) and unicode.is_digit(after) { return in_wording == in_phrase }
  if is_letter(before) and is_letter(after) { return in_phrase or not in_wording }
  true
}

// An accent or a vowel sign that's a character of its own is still part of a letter.
fn is_letter(c: Char) -> Bool {
  unicode.is_letter(c) or unicode.category(c) is :nonspacing_mark | :spacing_mark
}

fn is_in_gap(c: Char) -> Bool { c is ' ' | '-' }

// A key keeps its dashes, which tell headlines apart. Only the search reads them as one hyphen.
fn plain(c: Char) -> Char {
  if c is '\u{2010}'..='\u{2015}' | '\u{2212}' { '-' } else { c }
}
