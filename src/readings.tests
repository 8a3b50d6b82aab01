import ./helpers { gets_small_print }
import ./template

// The phrases end in a syllable, a consonant and two letters that can all take something more.
test "no separate character can hide the offer that it follows" {
  set_time_limit(120s)
  phrase = each("무료", "ㅋ", "free", "ハ")
  for code in 0x20..0x20000 {  // No later character joins another.
    c = Char.of(u32(code)) else continue
    if unicode.category(c) is :unassigned | :private_use { continue }
    text = template.read_value("{phrase}{c}") catch _ { continue }  // No wording can contain it.
    if unicode.grapheme_count(text) == unicode.grapheme_count(phrase) { continue }
    expect (code, gets_small_print(text, phrase)) == (code, true)
  }
}

// Evening out could join some of these to their neighbors, or put a space between them.
const joinable: [Str] = [
  "료",
  "\u{1105}\u{116d}",
  "ㅋ",
  "ㅠ",
  "ㄳ",
  "\u{ffa3}",
  "㉠",
  "\u{115f}\u{1160}\u{11aa}",
  "é",
  "ı",
  "²",
  "½",
  "´",
]

test "an offer is found between any separate characters, unless it starts inside a number" {
  set_time_limit(120s)
  for before in joinable {
    for phrase in joinable {
      if before == "²" and phrase == "²" { continue }
      for after in joinable {
        text = "{before}{phrase}{after}"
        if unicode.grapheme_count(text) < 3 { continue }
        expect (text, phrase, gets_small_print(text, phrase)) == (text, phrase, true)
      }
    }
  }
}

test "beside a Korean letter that stands alone, case, accents and form still make no difference" {
  (text, phrase) = each(("CAFÉ 무료ㄳ", "cafe 무료"), ("1²ㅋㅠ", "1 2ㅋ"), ("ㅁㅜㄹㅛ", "무료"))
  expect gets_small_print(text, phrase)
}

fn is_accent_code(c: Char) -> Bool { 0x300 <= Int(c) <= 0x36f }

// README.md's rule for accents, straight from Unicode's tables.
fn stripped(text: Str) -> Text {
  unicode.nfkd(text).chars
    .filter(c => not is_accent_code(c))
    .map(c => "{c}")
    .join("")
    .replace("ı", "i")
}

test "every letter finds itself, in each case, with or without its accents" {
  set_time_limit(120s)
  for code in 0..0x20000 {  // No later letter has a case or an accent.
    c = Char.of(u32(code)) else continue
    if not unicode.is_letter(c) { continue }
    text = "<{c}>"
    for cased in [text, unicode.upper(text), unicode.lower(text)] {
      for variant in [cased, unicode.nfd(cased), stripped(cased)] {
        if variant == text { continue }
        expect (code, variant, gets_small_print(variant, text)) == (code, variant, true)
        expect (code, variant, gets_small_print(text, variant)) == (code, variant, true)
      }
    }
  }
}

test "a mark that's typed separately is set aside just if it's an accent" {
  for code in 0..0x20000 {
    c = Char.of(u32(code)) else continue
    if unicode.category(c) is not :nonspacing_mark | :spacing_mark | :enclosing_mark { continue }
    if unicode.is_default_ignorable(c) { continue }
    expect (code, gets_small_print("fre{c}e", "free")) == (code, is_accent_code(c))
    expect (code, gets_small_print("free", "fre{c}e")) == (code, is_accent_code(c))
  }
}

test "nothing but a letter is taken apart, and only to leave out its accents" {
  (text, phrase) = each(("≠", "="), ("half´price", "half price"), ("パé", "ハ"), ("한é", "하"))
  expect not gets_small_print(text, phrase)
}

test "a phrase that's nothing but an accent doesn't find every wording" {
  expect not gets_small_print("Sofas", each("\u{301}", "\u{301} \u{301}", "´"))
}

// Each of these could change its neighbors, or be changed by them, if accents were simply dropped.
const awkward: [Str] = [
  "q",
  "é",
  "ı",
  "İ",
  "ᾴ",
  "α",
  "Ι",
  "1",
  "①",
  "-",
  "´",
  "=",
  "ᄒ",
  "ᅡ",
  "\u{301}",
  "\u{338}",
  "\u{345}",
]

test "setting accents aside never loses a phrase that's found with them" {
  set_time_limit(120s)
  for a in awkward {
    for b in awkward {
      for c in awkward {
        text = "{a}{b}{c}"
        for phrase in ["{a}", "{c}", "{a}{b}", "{b}{c}", "{a} {b}", unicode.upper(text)] {
          if Searchable(comparison_key(text)).mentions(Searchable(comparison_key(phrase))) {
            expect (text, phrase, gets_small_print(text, phrase)) == (text, phrase, true)
          }
        }
      }
    }
  }
}
