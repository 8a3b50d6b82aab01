test "texts that read the same have the same key" {
  variant =
    each("CAFÉ SALE", " café \u{a0}sale", "cafe\u{301} sale", "café ＳＡＬＥ", "café sa\u{ad}le")
  expect comparison_key(variant) == "café sale"
}

test "every character has the same key in each case and form" {
  set_time_limit(120s)
  for code in 0..0x30000 {  // No later character has another case or form.
    c = Char.of(u32(code)) else continue
    text = "{c}"
    for variant in [
      unicode.upper(text),
      unicode.lower(text),
      unicode.nfd(text),
      unicode.nfkd(text),
    ] {
      if variant == text { continue }
      expect (code, comparison_key(variant)) == (code, comparison_key(text))
    }
  }
}

test "a fraction doesn't join the whole number before it" {
  expect comparison_key("1½ seats") == comparison_key("1 1/2 seats")
  expect comparison_key("1½ seats") != comparison_key("11/2 seats")
}

// Each row has the ways to write one character of a headline.
const same_characters: [List<Str>] = [
  ["i", "ı", "I", "İ", "I\u{307}", "i\u{307}", "ｉ", "\u{1d6a4}"],
  ["í", "Í", "ı\u{301}", "İ\u{301}"],
  ["ị", "Ị", "ı\u{323}", "İ\u{323}"],
  ["i\u{20e8}", "İ\u{20e8}", "i\u{307}\u{20e8}"],
  ["î", "Î"],
  ["z", "Z"],
  ["ż", "Ż", "z\u{307}"],
  ["q"],
  ["q\u{307}"],
  ["'", "‘", "’", "＇"],
  ["\""],
  ["-"],
  ["–"],
  ["−"],
]

test "two headlines are the same just if they have the same characters, however written" {
  (before, after) = each(("", ""), ("i", "i"), ("É", "s"))
  for i, row in same_characters {
    for j, other_row in same_characters {
      for left in row.map(it => "{before}{it}{after}") {
        for right in other_row.map(it => "{before}{it}{after}") {
          expect (left, right, comparison_key(left) == comparison_key(right))
            == (left, right, i == j)
        }
      }
    }
  }
}

test "accents and punctuation tell texts apart" {
  expect comparison_key(each("cafe sale", "café sale!")) != comparison_key("café sale")
}
