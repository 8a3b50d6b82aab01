// Lemmas about the rules for finding a phrase.
part of phrase

// Whatever the rules for gaps are, they never lose a phrase that's there letter for letter, unless
// it starts in the middle of a number.
pub proof fn exact_phrase_is_found(text: Str, phrase: Str, at: Int) {
  require stands_at(text, phrase, at)
  claim is_found(text.char_list(), phrase.char_list())

  if phrase.size > 0 {
    spec end = at + phrase.size
    utf8_chars_cut(text.bytes, at)
    prove text.bytes[at..] == phrase.bytes + text.bytes[end..]
    spec start = utf8_chars(text.bytes[..at]).size
    spec chars = text.char_list()
    spec wanted = phrase.char_list()

    copy_lines_up(chars, start, wanted, 0, 1)
    if at > 0 { last_digit_is_last_byte(text.bytes[..at]) }
  }
}

proof fn last_digit_is_last_byte(bytes: [u8]) {
  require is_utf8(bytes), bytes.size > 0
  claim utf8_chars(bytes).size > 0
  claim if 48 <= utf8_chars(bytes)[utf8_chars(bytes).size - 1] <= 57 {
    bytes[bytes.size - 1] is '0'..='9'
  }

  decreases bytes.size

  spec width = utf8_width(bytes[0])
  if width < bytes.size { last_digit_is_last_byte(bytes[width..]) }
}

// The phrase has a gap, or nothing, between `from` and `next`.
proof fn copy_lines_up(text: [Char], start: Int, phrase: [Char], from: Int, next: Int) {
  require 0 <= start, start + phrase.size <= text.size, 0 <= from < next <= phrase.size
  require every i in 0..phrase.size { text[start + i] == phrase[i] }
  require is_gap(phrase, from + 1, next), next < phrase.size or from == next - 1
  claim lines_up(text, start + from, phrase, from)
  decreases phrase.size - next

  if next < phrase.size {
    if next < phrase.size - 1 and is_separator(phrase[next]) {
      copy_lines_up(text, start, phrase, from, next + 1)
    } else {
      copy_lines_up(text, start, phrase, next, next + 1)
    }
  }
}

// A phrase that's found has no character that the text lacks, apart from its gaps.
proof fn found_phrase_is_in_summary(text: [Char], phrase: [Char]) {
  require is_straightened(text), is_straightened(phrase)
  claim if is_found(text, phrase) { (summary_of(phrase) & ~summary_of(text)) == 0 }

  if is_found(text, phrase) {
    summary_has_each_bit(text)
    prove every at in 0..text.size {
      if lines_up(text, at, phrase, 0) { has_bits(summary_of(text), phrase, 0) }
    } by {
      lined_up_phrase_has_bits(summary_of(text), text, at, phrase, 0)
    }

    summary_has_no_other_bit(summary_of(text), phrase)
  }
}

spec fn has_bits(summary: u64, chars: [Char], from: Int) -> Bool {
  every i in 0..chars.size { i < from or (bit(chars[i]) & ~summary) == 0 }
}

proof fn summary_has_each_bit(chars: [Char]) {
  claim has_bits(summary_of(chars), chars, 0)
  decreases chars.size

  if chars.size > 0 { summary_has_each_bit(chars[..chars.size - 1]) }
}

proof fn summary_has_no_other_bit(summary: u64, chars: [Char]) {
  require has_bits(summary, chars, 0)
  claim (summary_of(chars) & ~summary) == 0
  decreases chars.size

  if chars.size > 0 { summary_has_no_other_bit(summary, chars[..chars.size - 1]) }
}

proof fn lined_up_phrase_has_bits(summary: u64, text: [Char], at: Int, phrase: [Char], from: Int) {
  require has_bits(summary, text, 0), 0 <= from < phrase.size
  require is_straightened(text), is_straightened(phrase)
  claim if lines_up(text, at, phrase, from) { has_bits(summary, phrase, from) }
  decreases phrase.size - from

  prove every next in from + 1..phrase.size {
    every later in at + 1..text.size {
      if lines_up(text, later, phrase, next) { has_bits(summary, phrase, next) }
    }
  } by {
    lined_up_phrase_has_bits(summary, text, later, phrase, next)
  }
}
