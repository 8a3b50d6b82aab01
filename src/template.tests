const columns: List<Text> = ["town", "sale price"]

fn fill_with_town(source: Str, town: Str) -> Text {
  cells: Cells = Map.of_pairs([("town", read_cell(town)), ("sale price", read_cell("£5"))])
  parse(source, columns, 1).fill(cells)
}

fn complaint(source: Str) -> Text {
  _ = parse(source, columns, 1) catch mistake { return mistake.message }
  "accepted"
}

test "slots are filled, and the words around them are kept" {
  expect fill_with_town("Big  sale", "") == "Big  sale"
  expect fill_with_town(`{town}: {sale price} in {town}!`, "Ely") == "Ely: £5 in Ely!"
  expect fill_with_town(`{ Town }{Sale Price}`, " 東京\u{3000}") == "東京£5"
}

test "a cell with nothing to see fills no slot" {
  town = each("", "  ", "\u{a0}", "\u{200b}")
  expect fill_with_town(`In {town}`, town) fails Unfilled { slot: "town", flaw: :blank }
}

const errors: List<Text> = [
  "#N/A", "#REF!", "#VALUE!", "#DIV/0!", "#NAME?", "#NUM!", "#NULL!", "#SPILL!", "#CALC!",
  "#ERROR!",
]

test "no spreadsheet error fills a slot, however it's padded" {
  padding = each("", " ", "\t", "\u{a0}", "\u{3000}")
  for error in errors {
    expect fill_with_town(`In {town}`, "{padding}{error}{padding}") fails Unfilled {
      flaw: :error,
      ..,
    }
  }
}

test "a cell that only resembles a spreadsheet error is used as written" {
  for error in errors {
    for town in ["{error} x", "x {error}", "#{error}", error.lower_ascii(), "{error[1..]}"] {
      expect fill_with_town(`{town}`, town) == town
    }
  }

  town = each("#", "#1 for sofas", "#REF", "#####")
  expect fill_with_town(`{town}`, town) == town
}

test "a cell can't bring in a slot or a line break" {
  town = each(`{sale price}`, `}`, "\u{ff5b}town\u{ff5d}")
  expect fill_with_town(`In {town}`, town) fails Unfilled { slot: "town", flaw: :brace }
  expect fill_with_town(`In {town}`, "St\nIves") fails Unfilled { slot: "town", flaw: :control }
}

test "a mistyped slot is refused" {
  expect complaint(`In {twon}`) == `the data table has no column for {twon}`
  expect complaint(`In {}`) == `the data table has no column for {}`
  expect complaint(`In {{town}}`) == `the data table has no column for {{town}`
  expect complaint(`In {town`) == "a slot has no closing brace"
  expect complaint(each(`In town}`, "In \u{ff5b}town\u{ff5d}"))
    == `there's a stray or full-width brace. Write a slot as {town}`
}

test "a wording is one line with something to see" {
  expect complaint(each("", "\u{200b}")) == "the wording is blank"
  expect complaint("a\tb") == "the wording contains a tab or another control character"
}
