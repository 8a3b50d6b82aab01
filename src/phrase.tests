// Compares the search for a phrase with a plain model. The model knows each character from the
// table Sign, and calls none of the program's code.
import ./helpers { gets_small_print }

type Kind = letter | digit | space | hyphen | other

table Sign    | typed: Str | read: Str | kind: Kind {
  a           | "a"        | "a"       | :letter
  capital_a   | "A"        | "a"       | :letter
  accented    | "é"        | "e"       | :letter
  capital_e   | "E"        | "e"       | :letter
  two_part    | "e\u{300}" | "e"       | :letter
  dotless     | "ı"        | "i"       | :letter
  dotted      | "İ"        | "i"       | :letter
  kanji       | "分"       | "分"      | :letter
  vowel_sign  | "\u{93e}"  | "\u{93e}" | :letter
  one         | "1"        | "1"       | :digit
  wide_one    | "１"       | "1"       | :digit
  arabic_one  | "\u{661}"  | "\u{661}" | :digit
  percent     | "%"        | "%"       | :other
  apostrophe  | "'"        | "'"       | :other
  left_quote  | "‘"        | "'"       | :other
  right_quote | "’"        | "'"       | :other
  space       | " "        | " "       | :space
  no_break    | "\u{a0}"   | " "       | :space
  hyphen      | "-"        | "-"       | :hyphen
  first_dash  | "\u{2010}" | "-"       | :hyphen
  en_dash     | "\u{2013}" | "-"       | :hyphen
  last_dash   | "\u{2015}" | "-"       | :hyphen
  minus       | "\u{2212}" | "-"       | :hyphen
}

fn typed(signs: [Sign]) -> Text { signs.map(sign => sign.typed).join("") }
fn Sign.is_in_gap(self) -> Bool { @kind is :space | :hyphen }

// The positions of the signs that aren't in a gap. A sign at either end never is.
fn outside_gaps(signs: [Sign]) -> List<Int> {
  var positions = List<Int>()
  for at, sign in signs {
    if at == 0 or at == signs.size - 1 or not sign.is_in_gap() { positions.push(at) }
  }

  positions
}

fn is_spelling_of(part: [Sign], phrase: [Sign]) -> Bool {
  written = outside_gaps(part)
  wanted = outside_gaps(phrase)
  if written.map(at => part[at].read) != wanted.map(at => phrase[at].read) { return false }

  for i in 1..wanted.size {
    in_part = written[i] > written[i - 1] + 1
    in_phrase = wanted[i] > wanted[i - 1] + 1
    match (phrase[wanted[i - 1]].kind, phrase[wanted[i]].kind) {
      (:digit, :digit) => if in_part != in_phrase { return false }
      (:letter, :letter) => if in_part and not in_phrase { return false }
      else => {}
    }
  }

  true
}

fn model_finds(text: [Sign], phrase: [Sign]) -> Bool {
  for start in 0..text.size {
    if start > 0 and text[start - 1].read == "1" and phrase[0].read == "1" { continue }
    for end in start + 1..=text.size {
      if is_spelling_of(text[start..end], phrase) { return true }
    }
  }

  false
}

// A wording can't be blank, and a phrase is trimmed as it's read.
fn expect_as_model(text: [Sign], phrase: [Sign]) {
  if text.all(sign => sign.kind == :space) { return }
  if phrase[0].kind == :space or phrase[phrase.size - 1].kind == :space { return }
  expect (typed(text), typed(phrase), gets_small_print(typed(text), typed(phrase)))
    == (typed(text), typed(phrase), model_finds(text, phrase))
}

// Every text up to that size, from one sign of each kind.
fn short_texts(max_size: Int) -> List<List<Sign>> {
  if max_size == 0 { return [] }
  var texts = List<List<Sign>>()
  for sign in [Sign.a, :one, :percent, :space, :hyphen] {
    texts.push([sign])
    for shorter in short_texts(max_size - 1) { texts.push(shorter + [sign]) }
  }

  texts
}

test "every short phrase is found just where the model finds it" {
  texts = short_texts(4)
  for phrase in short_texts(3) {
    for text in texts { expect_as_model(text, phrase) }
  }
}

test "a minus sign finds whatever it would if it were any other sign" {
  texts = short_texts(4).map(signs => typed(signs)).filter(text => text.has('%'))
  for phrase in texts.filter(text => text.size < 4) {
    for text in texts.filter(text => gets_small_print(text, phrase)) {
      expect gets_small_print(text.replace("%", "−"), phrase.replace("%", "−"))
    }
  }
}

type Gap = closed | space | hyphen | dash | minus | mixed

fn Gap.signs(self) -> List<Sign> {
  match self {
    :closed => []
    :space => [:space]
    :hyphen => [:hyphen]
    :dash => [:space, :en_dash, :space]
    :minus => [:minus]
    :mixed => [:last_dash, :no_break, :space, :first_dash]
  }
}

// Unrelated texts would seldom match, so the wording is the phrase with its gaps drawn again.
data Step { in_phrase: Gap, in_wording: Gap, sign: Sign }
type Steps = List<Step> where it.size <= 6

test "a respaced phrase is found just where the model finds it" (
  before: Sign?,
  first: Sign,
  steps: Steps,
  after: Sign?,
) {
  var phrase: List<Sign> = [first], text: List<Sign> = [first]
  for step in steps {
    phrase.append(step.in_phrase.signs() + [step.sign])
    text.append(step.in_wording.signs() + [step.sign])
  }

  if before is some(sign) { text.insert(0, sign) }
  if after is some(sign) { text.push(sign) }
  expect_as_model(text, phrase)
}

test "any two characters are told apart and separated as in the model" {
  for left in Sign.all {
    for right in Sign.all {
      expect_as_model([left], [right])
      expect_as_model([left, right], [right])
      expect_as_model([left, :space, right], [left, right])
      expect_as_model([left, right], [left, :space, right])
    }
  }
}

// These two say what must never happen, without the model.
test "no way of separating an offer's words loses its small print" (gaps: [Gap; 5]) {
  var text = "Sofas £299 0"
  for at, word in ["%", "APR", "don’t", "pay", "now"] {
    text.add("{typed(gaps[at].signs())}{word}")
  }

  expect gets_small_print(text, "0% APR don't pay-now")
}

test "an offer that's copied exactly never loses its small print" (signs: List<Sign>) {
  phrase = unicode.trim(typed(signs))
  if phrase.is_empty() { return }
  expect gets_small_print("{each("", "1 ", "a", "-")}{phrase}{each("", "1", "a", " -")}", phrase)
}

test "a very long gap doesn't stall the search" {
  gap = "- ".repeat(50_000)
  expect gets_small_print("{gap}20%", "-20%")
  expect not gets_small_print("{gap}30%", "-20%")
}
