import ./helpers { draft_in, gets_small_print, notice_of }

fn drafted(source: Str, tags: List<Text> = []) -> Draft {
  notices = [
    notice_of("local", `{town} store only.`, [`only in {town}`, `{ends}`]),
    notice_of("finance", "Subject to status.", ["0% APR", "loan", "分割"]),
    notice_of("sale", `Ends {ends}.`),
  ]

  cells: Cells = Map.of_pairs([
    ("town", :value("Ely")),
    ("offer", :value("0% APR")),
    ("ends", :unusable(:blank)),
  ])
  draft_in(RowContext(notices, cells), source, tags)
}

fn small_print_for(source: Str, tags: List<Text> = []) -> Text {
  :ready(wording) = drafted(source, tags) else panic("the draft isn't ready")
  wording.small_print.join("|")
}

test "a wording gets the small print that it's tagged with, filled in" {
  expect small_print_for("Sofas") == ""
  expect small_print_for("Sofas", ["local"]) == "Ely store only."
  expect small_print_for("Sofas", ["finance", "local", "local"])
    == "Ely store only.|Subject to status."
}

test "a trigger calls for small print without a tag, however it's typed" {
  source = each(
    "0% APR",
    "Now 0%\u{a0}apr™",
    "Was 10% APR, now 0% APR",
    "Cheap loans",
    "ソファを分割払いで",
    `Sofas at {offer}`,
  )

  expect small_print_for(source) == "Subject to status."
  expect small_print_for(source, ["finance"]) == "Subject to status."
}

test "a trigger isn't found in the middle of a number" { expect small_print_for("10% APR") == "" }

test "a trigger's slots are filled from the same row" {
  expect small_print_for(`Only in {town}`) == "Ely store only."
  expect small_print_for("Only in stores") == ""
}

test "a blank cell stops a wording, even if only its small print uses the cell" {
  unfilled = Unfilled { slot: "ends", flaw: :blank }
  expect drafted(`Until {ends}`) == :unfilled(unfilled)
  expect drafted("Half price", ["sale"]) == :unfilled_notice("sale", unfilled)
}

test "an offer in capitals keeps its small print, even if they're spelled with more letters" {
  expect gets_small_print("GROSSE RABATTE", "große Rabatte")
  expect gets_small_print("Große Rabatte", "GROSSE RABATTE")
  expect comparison_key("GROSSE SOFAS") == comparison_key("Große Sofas")
}

test "nothing but a digit can hide the offer that follows it" {
  set_time_limit(120s)
  for code in 0x20..0x20000 {  // No later character is a number, in any form.
    c = Char.of(u32(code)) else continue
    if unicode.is_digit(c) { continue }
    text = template.read_value("{c}0% APR") catch _ { continue }  // No wording can contain it.
    expect (code, gets_small_print(text, "0% APR")) == (code, true)
  }
}

// The phrases end in a syllable, a consonant and two letters that can all take something more.
test "no separate character can hide the offer that it follows" {
  set_time_limit(120s)
  phrase = each("무료", "ㅋ", "free", "ハ")
  for code in 0x20..0x20000 {  // No later character joins another.
    c = Char.of(u32(code)) else continue
    if unicode.category(c) is :unassigned | :private_use { continue }
    text = template.read_value("{phrase}{c}") catch _ { continue }  // No wording can contain it.
    if unicode.grapheme_count(text) == unicode.grapheme_count(phrase) { continue }
    expect (code, gets_small_print(text, phrase)) == (code, true)
  }
}

// Evening out could join some of these to their neighbors, or put a space between them.
const joinable: [Str] = [
  "료",
  "\u{1105}\u{116d}",
  "ㅋ",
  "ㅠ",
  "ㄳ",
  "\u{ffa3}",
  "㉠",
  "\u{115f}\u{1160}\u{11aa}",
  "é",
  "ı",
  "²",
  "½",
  "´",
]

test "an offer is found between any separate characters, unless it starts inside a number" {
  set_time_limit(120s)
  for before in joinable {
    for phrase in joinable {
      if before == "²" and phrase == "²" { continue }
      for after in joinable {
        text = "{before}{phrase}{after}"
        if unicode.grapheme_count(text) < 3 { continue }
        expect (text, phrase, gets_small_print(text, phrase)) == (text, phrase, true)
      }
    }
  }
}

test "beside a Korean letter that stands alone, case, accents and form still make no difference" {
  (text, phrase) = each(("CAFÉ 무료ㄳ", "cafe 무료"), ("1²ㅋㅠ", "1 2ㅋ"), ("ㅁㅜㄹㅛ", "무료"))
  expect gets_small_print(text, phrase)
}

// A reader takes digits for one number if they look alike, whatever their width.
table Numerals | digits: Str            | look: Str {
  plain        | "0123456789"           | "plain"
  wide         | "０１２３４５６７８９" | "plain"
  raised       | "⁰¹²³⁴⁵⁶⁷⁸⁹"           | "raised"
  lowered      | "₀₁₂₃₄₅₆₇₈₉"           | "lowered"
  circled      | "⓪①②③④⑤⑥⑦⑧⑨"           | "circled"
}

fn Numerals.digit(self, value: Int) -> Char { @digits.char_list()[value] }

test "two digits are one number just if they look alike" {
  (left, right, invisible) = (each(Numerals.all), each(Numerals.all), each("", "\u{200b}"))
  for tens in 0..10 {
    for ones in 0..10 {
      text = "{left.digit(tens)}{invisible}{right.digit(ones)}% off"
      is_one_number = left.look == right.look
      expect (text, gets_small_print(text, "{tens}{ones}% off")) == (text, is_one_number)
      expect (text, gets_small_print(text, "{ones}% off")) == (text, not is_one_number)
    }
  }
}

// Each sign's value, as a keyboard types it. Unicode's own spelling has another slash.
const fractions: [(Char, Str)] = [
  ('¼', "1/4"),
  ('½', "1/2"),
  ('¾', "3/4"),
  ('⅐', "1/7"),
  ('⅑', "1/9"),
  ('⅒', "1/10"),
  ('⅓', "1/3"),
  ('⅔', "2/3"),
  ('⅕', "1/5"),
  ('⅖', "2/5"),
  ('⅗', "3/5"),
  ('⅘', "4/5"),
  ('⅙', "1/6"),
  ('⅚', "5/6"),
  ('⅛', "1/8"),
  ('⅜', "3/8"),
  ('⅝', "5/8"),
  ('⅞', "7/8"),
  ('⅟', "1/"),
  ('↉', "0/3"),
]

test "two ways of writing a fraction are the same just if they have the same numbers" {
  var spellings = List<(Text, Str)>()
  for (sign, value) in fractions {
    spellings.push(("{sign}", value))
    for slash in ["/", "\u{2044}", "\u{ff0f}"] {
      spellings.push((value.replace("/", slash), value))
    }
  }

  for (left, left_value) in spellings {
    for (right, right_value) in spellings {
      (text, phrase) = ("{left} off", "{right} off")
      is_same = left_value == right_value
      expect (text, phrase, gets_small_print(text, phrase)) == (text, phrase, is_same)
      expect (text, phrase, comparison_key(text) == comparison_key(phrase))
        == (text, phrase, is_same)
    }
  }
}

fn is_accent_code(c: Char) -> Bool { 0x300 <= Int(c) <= 0x36f }

// README.md's rule for accents, straight from Unicode's tables.
fn stripped(text: Str) -> Text {
  unicode.nfkd(text).chars
    .filter(c => not is_accent_code(c))
    .map(c => "{c}")
    .join("")
    .replace("ı", "i")
}

test "every letter finds itself, in each case, with or without its accents" {
  set_time_limit(120s)
  for code in 0..0x20000 {  // No later letter has a case or an accent.
    c = Char.of(u32(code)) else continue
    if not unicode.is_letter(c) { continue }
    text = "<{c}>"
    for cased in [text, unicode.upper(text), unicode.lower(text)] {
      for variant in [cased, unicode.nfd(cased), stripped(cased)] {
        if variant == text { continue }
        expect (code, variant, gets_small_print(variant, text)) == (code, variant, true)
        expect (code, variant, gets_small_print(text, variant)) == (code, variant, true)
      }
    }
  }
}

test "a mark that's typed separately is set aside just if it's an accent" {
  for code in 0..0x20000 {
    c = Char.of(u32(code)) else continue
    if unicode.category(c) is not :nonspacing_mark | :spacing_mark | :enclosing_mark { continue }
    if unicode.is_default_ignorable(c) { continue }
    expect (code, gets_small_print("fre{c}e", "free")) == (code, is_accent_code(c))
    expect (code, gets_small_print("free", "fre{c}e")) == (code, is_accent_code(c))
  }
}

test "nothing but a letter is taken apart, and only to leave out its accents" {
  (text, phrase) = each(("≠", "="), ("half´price", "half price"), ("パé", "ハ"), ("한é", "하"))
  expect not gets_small_print(text, phrase)
}

test "a phrase that's nothing but an accent doesn't find every wording" {
  expect not gets_small_print("Sofas", each("\u{301}", "\u{301} \u{301}", "´"))
}

// Each of these could change its neighbors, or be changed by them, if accents were simply dropped.
const awkward: [Str] = [
  "q",
  "é",
  "ı",
  "İ",
  "ᾴ",
  "α",
  "Ι",
  "1",
  "①",
  "-",
  "´",
  "=",
  "ᄒ",
  "ᅡ",
  "\u{301}",
  "\u{338}",
  "\u{345}",
]

test "setting accents aside never loses a phrase that's found with them" {
  set_time_limit(120s)
  for a in awkward {
    for b in awkward {
      for c in awkward {
        text = "{a}{b}{c}"
        for phrase in ["{a}", "{c}", "{a}{b}", "{b}{c}", "{a} {b}", unicode.upper(text)] {
          if Searchable(comparison_key(text)).mentions(Searchable(comparison_key(phrase))) {
            expect (text, phrase, gets_small_print(text, phrase)) == (text, phrase, true)
          }
        }
      }
    }
  }
}
