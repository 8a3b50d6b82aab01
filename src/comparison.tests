import ./helpers { gets_small_print }
import ./template

test "texts that read the same have the same key" {
  variant =
    each("CAFÉ SALE", " café \u{a0}sale", "cafe\u{301} sale", "café ＳＡＬＥ", "café sa\u{ad}le")
  expect comparison_key(variant) == "café sale"
}

test "a key has one space between each two words, and no other" {
  (before, between, after) = (each("", " ", "\t"), each(" ", "  ", "\u{1680}"), each("", " ", "\t"))
  expect comparison_key("{before}big{between}sale{after}") == "big sale"
  expect comparison_key("{before}{after}") == ""
}

test "every character has the same key in each case and form" {
  set_time_limit(120s)
  for code in 0..0x30000 {  // No later character has another case or form.
    c = Char.of(u32(code)) else continue
    text = "{c}"
    for variant in [
      unicode.upper(text),
      unicode.lower(text),
      unicode.nfd(text),
      unicode.nfkd(text),
    ] {
      if variant == text { continue }
      expect (code, comparison_key(variant)) == (code, comparison_key(text))
    }
  }
}

test "a fraction doesn't join the whole number before it" {
  expect comparison_key("1½ seats") == comparison_key("1 1/2 seats")
  expect comparison_key("1½ seats") != comparison_key("11/2 seats")
}

// Each row has the ways to write one character of a headline.
const same_characters: [List<Str>] = [
  ["i", "ı", "I", "İ", "I\u{307}", "i\u{307}", "ｉ", "\u{1d6a4}"],
  ["í", "Í", "ı\u{301}", "İ\u{301}"],
  ["ị", "Ị", "ı\u{323}", "İ\u{323}"],
  ["i\u{20e8}", "İ\u{20e8}", "i\u{307}\u{20e8}"],
  ["î", "Î"],
  ["z", "Z"],
  ["ż", "Ż", "z\u{307}"],
  ["q"],
  ["q\u{307}"],
  ["'", "‘", "’", "＇"],
  ["\""],
  ["-"],
  ["–"],
  ["−"],
]

test "two headlines are the same just if they have the same characters, however written" {
  (before, after) = each(("", ""), ("i", "i"), ("É", "s"))
  for i, row in same_characters {
    for j, other_row in same_characters {
      for left in row.map(it => "{before}{it}{after}") {
        for right in other_row.map(it => "{before}{it}{after}") {
          expect (left, right, comparison_key(left) == comparison_key(right))
            == (left, right, i == j)
        }
      }
    }
  }
}

test "accents and punctuation tell texts apart" {
  expect comparison_key(each("cafe sale", "café sale!")) != comparison_key("café sale")
}

test "an offer in capitals keeps its small print, even if they're spelled with more letters" {
  expect gets_small_print("GROSSE RABATTE", "große Rabatte")
  expect gets_small_print("Große Rabatte", "GROSSE RABATTE")
  expect comparison_key("GROSSE SOFAS") == comparison_key("Große Sofas")
}

test "nothing but a digit can hide the offer that follows it" {
  set_time_limit(120s)
  for code in 0x20..0x20000 {  // No later character is a number, in any form.
    c = Char.of(u32(code)) else continue
    if unicode.is_digit(c) { continue }
    text = template.read_value("{c}0% APR") catch _ { continue }  // No wording can contain it.
    expect (code, gets_small_print(text, "0% APR")) == (code, true)
  }
}

// A reader takes digits for one number if they look alike, whatever their width.
table Numerals | digits: Str            | look: Str {
  plain        | "0123456789"           | "plain"
  wide         | "０１２３４５６７８９" | "plain"
  raised       | "⁰¹²³⁴⁵⁶⁷⁸⁹"           | "raised"
  lowered      | "₀₁₂₃₄₅₆₇₈₉"           | "lowered"
  circled      | "⓪①②③④⑤⑥⑦⑧⑨"           | "circled"
}

fn Numerals.digit(self, value: Int) -> Char { @digits.char_list()[value] }

test "two digits are one number just if they look alike" {
  (left, right, invisible) = (each(Numerals.all), each(Numerals.all), each("", "\u{200b}"))
  for tens in 0..10 {
    for ones in 0..10 {
      text = "{left.digit(tens)}{invisible}{right.digit(ones)}% off"
      is_one_number = left.look == right.look
      expect (text, gets_small_print(text, "{tens}{ones}% off")) == (text, is_one_number)
      expect (text, gets_small_print(text, "{ones}% off")) == (text, not is_one_number)
    }
  }
}

// Each sign's value, as a keyboard types it. Unicode's own spelling has another slash.
const fractions: [(Char, Str)] = [
  ('¼', "1/4"),
  ('½', "1/2"),
  ('¾', "3/4"),
  ('⅐', "1/7"),
  ('⅑', "1/9"),
  ('⅒', "1/10"),
  ('⅓', "1/3"),
  ('⅔', "2/3"),
  ('⅕', "1/5"),
  ('⅖', "2/5"),
  ('⅗', "3/5"),
  ('⅘', "4/5"),
  ('⅙', "1/6"),
  ('⅚', "5/6"),
  ('⅛', "1/8"),
  ('⅜', "3/8"),
  ('⅝', "5/8"),
  ('⅞', "7/8"),
  ('⅟', "1/"),
  ('↉', "0/3"),
]

test "two ways of writing a fraction are the same just if they have the same numbers" {
  var spellings = List<(Text, Str)>()
  for (sign, value) in fractions {
    spellings.push(("{sign}", value))
    for slash in ["/", "\u{2044}", "\u{ff0f}"] {
      spellings.push((value.replace("/", slash), value))
    }
  }

  for (left, left_value) in spellings {
    for (right, right_value) in spellings {
      (text, phrase) = ("{left} off", "{right} off")
      is_same = left_value == right_value
      expect (text, phrase, gets_small_print(text, phrase)) == (text, phrase, is_same)
      expect (text, phrase, comparison_key(text) == comparison_key(phrase))
        == (text, phrase, is_same)
    }
  }
}
