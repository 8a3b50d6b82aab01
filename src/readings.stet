// A wording, a "when:" phrase and the brand are each searched in all of their readings. A text has
// up to three spellings:
// 1. as it's typed
// 2. without its accents, if it has any
// 3. in capitals without accents, if it may have the accent under the Greek ᾳ
//
// Each spelling's comparison key is a reading. So is its unjoined key, if it has a Korean letter
// that the comparison key could join to the one before.
import unicode
import ./accents
import ./comparison { comparison_key, unjoined_key }
import ./phrase { Searchable, is_found }

pub type Readings = List<Searchable>

pub fn readings_of(text: Str) -> Readings { readings_with_key(text, comparison_key(text)) }

// The key itself is a reading, so that leaving out an accent can never lose an offer, as it would
// by joining the digits on either side.
pub fn readings_with_key(text: Str, key: Str) -> Readings {
  proved require key == comparison_key(text)
  claim any reading in result { reading.chars == key.char_list() }

  var readings: Readings = [Searchable(key)]
  if text.is_ascii() { return readings }
  bare = without_accents(text)
  capitals = in_greek_capitals(text)
  other_keys = [
    korean_key(text),
    bare.map(comparison_key),
    korean_key(bare),
    capitals.map(comparison_key),
    korean_key(capitals),
  ]

  for other in other_keys {
    // Nothing is left of a phrase that's all accents, and an empty one would be found everywhere.
    if other is some(other_key) and not other_key.is_empty() {
      _ = readings.push_unique(Searchable(other_key))
    }
  }

  readings
}

fn without_accents(text: Str) -> Text? {
  if not accents.may_be_in(text) { return none }
  bare = accents.remove(text)
  if bare == text { none } else { bare }
}

// In capitals, the accent under ᾳ is a letter of its own: ΑΙ.
fn in_greek_capitals(text: Str) -> Text? {
  if not text.chars.any(c => c is '\u{345}' | 'ᾀ'..='ῼ') { return none }
  accents.remove(unicode.upper(text))
}

// NFKC makes one syllable of 료 and a ㄳ after it, which a reader sees as two characters.
fn korean_key(spelling: Str?) -> Text? {
  text = try spelling
  if has_lone_korean_ending(text) { unjoined_key(text) } else { none }
}

// A vowel or a final consonant that stands alone, in any form. Folding a character at a time is
// slow, and NFKC joins no other separate character to the one before.
fn has_lone_korean_ending(text: Str) -> Bool {
  var is_in_syllable = false
  for c in text.chars {
    if c is 'ㄳ' | 'ㄵ' | 'ㄶ' | 'ㄺ'..='ㄿ' | 'ㅏ'..='ㅣ' | '\u{ffa3}'..='\u{ffdc}' { return true }
    if c is '\u{1161}'..='\u{11c2}' and not is_in_syllable { return true }
    is_in_syllable = c is '\u{1100}'..='\u{115e}' | '\u{1161}'..='\u{11a7}'
  }

  false
}

pub spec fn is_found_in_any(texts: Readings, phrases: Readings) -> Bool {
  any text in texts {
    any phrase in phrases { is_found(text.chars, phrase.chars) }
  }
}

pub fn any_mentions(texts: Readings, phrases: Readings) -> Bool {
  claim result == is_found_in_any(texts, phrases)

  texts.any(text => phrases.any(phrase => text.mentions(phrase)))
}

// Leaving out accents only ever adds to what the two comparison keys would find.
pub proof fn accents_lose_no_offer(text: Str, offer: Str) {
  claim if readings_of(text) returns texts
      and readings_of(offer) returns phrases
      and is_found(comparison_key(text).char_list(), comparison_key(offer).char_list()) {
    is_found_in_any(texts, phrases)
  }
}
