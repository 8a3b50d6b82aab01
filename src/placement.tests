// The length where a wide character counts as one, and where it counts as two.
fn lengths(text: Str) -> (Int, Int) {
  single = Placement { name: "feed", wide: 1, headline: 30, description: 90, small_print: 0 }
  (single.length(text), Placement { ..single, wide: 2 }.length(text))
}

test "narrow characters count once, however many bytes they take" {
  expect lengths("") == (0, 0)
  expect lengths("Sofas") == (5, 5)
  expect lengths("Köln €5") == (7, 7)
  expect lengths("ｿﾌｧ") == (3, 3)
}

test "wide characters count as the placement says" {
  expect lengths("東京のソファ") == (6, 12)
  expect lengths("서울 sofa") == (7, 9)
  expect lengths("ＳＡＬＥ！") == (5, 10)
  expect lengths("🎉") == (1, 2)
}

test "a separate accent counts as a character" { expect lengths("e\u{301}") == (2, 2) }

test "a separate accent is wide if Unicode says so, though it takes no room on screen" {
  expect lengths("か\u{3099}") == (2, 4)
  mark = each("\u{302a}", "\u{302b}", "\u{302c}", "\u{302d}", "\u{3099}", "\u{309a}", "\u{16fe4}")
  expect lengths(mark) == (1, 2)
}

test "characters of ambiguous width count once" { expect lengths("★①§") == (3, 3) }

test "each part of a joined emoji counts" {
  expect lengths("👍\u{1f3fd}") == (2, 4)
  expect lengths("👩\u{200d}🔧") == (3, 5)
  expect lengths("\u{2764}\u{fe0f}") == (2, 2)
  expect lengths("🇬🇧") == (2, 2)
}

test "the length of several texts is that of the joined text" (
  placement: Placement,
  texts: List<Finished>,
) {
  expect placement.joined_length(texts) == placement.length(texts.join(" "))
}
