// The forms in which a wording, a "when:" phrase or the brand is searched.
import unicode
import ./accents
import ./comparison { comparison_key, fold, single_spaced }
import ./phrase { Searchable, is_found }

pub type Readings = List<Searchable>

pub fn readings_of(text: Str) -> Readings { readings_with_key(text, comparison_key(text)) }

// The key itself is a reading, so that leaving out an accent can never lose an offer, as it would
// by joining the digits on either side.
pub fn readings_with_key(text: Str, key: Str) -> Readings {
  claim any reading in result { reading.chars == key.char_list() }

  var readings: Readings = [Searchable(key)]
  if text.is_ascii() { return readings }
  add_unjoined_reading(edit readings, text)
  bare = accents.remove(text)
  if bare != text { add_reading(edit readings, bare) }

  // The accent under the Greek ᾳ is a letter in capitals, ΑΙ, so it's read both ways.
  if text.chars.any(c => c is '\u{345}' | 'ᾀ'..='ῼ') {
    add_reading(edit readings, accents.remove(unicode.upper(text)))
  }

  readings
}

fn add_reading(edit readings: Readings, bare: Str) {
  add_key(edit readings, comparison_key(bare))
  add_unjoined_reading(edit readings, bare)
}

// NFKC makes one syllable of 료 and a ㄳ after it, which a reader sees as two characters.
fn add_unjoined_reading(edit readings: Readings, text: Str) {
  if has_lone_korean_ending(text) {
    add_key(edit readings, single_spaced(fold(unicode.graphemes(text).list())))
  }
}

// A vowel or a final consonant that stands alone, in any form. Folding a character at a time is
// slow, and NFKC joins no other separate character to the one before.
fn has_lone_korean_ending(text: Str) -> Bool {
  var is_in_syllable = false
  for c in text.chars {
    if c is 'ㄳ' | 'ㄵ' | 'ㄶ' | 'ㄺ'..='ㄿ' | 'ㅏ'..='ㅣ' | '\u{ffa3}'..='\u{ffdc}' { return true }
    if c is '\u{1161}'..='\u{11c2}' and not is_in_syllable { return true }
    is_in_syllable = c is '\u{1100}'..='\u{115e}' | '\u{1161}'..='\u{11a7}'
  }

  false
}

// Nothing is left of a phrase that's all accents, and an empty one would be found everywhere.
fn add_key(edit readings: Readings, key: Str) {
  if not key.is_empty() { _ = readings.push_unique(Searchable(key)) }
}

pub spec fn is_found_in_any(texts: Readings, phrases: Readings) -> Bool {
  any text in texts {
    any phrase in phrases { is_found(text.chars, phrase.chars) }
  }
}

pub fn any_mentions(texts: Readings, phrases: Readings) -> Bool {
  claim result == is_found_in_any(texts, phrases)

  texts.any(text => phrases.any(phrase => text.mentions(phrase)))
}

// Leaving out accents only ever adds to what the two comparison keys would find.
pub proof fn accents_lose_no_offer(text: Str, offer: Str) {
  claim if readings_of(text) returns texts
      and readings_of(offer) returns phrases
      and is_found(comparison_key(text).char_list(), comparison_key(offer).char_list()) {
    is_found_in_any(texts, phrases)
  }
}
