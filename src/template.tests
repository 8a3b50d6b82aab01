import ./helpers { complaint }

const columns: List<Text> = ["town", "sale price"]

fn parsed(source: Str) -> Template { parse(source, columns, 1) }

fn fill_with_town(source: Str, town: Str) -> Text {
  cells: Cells = Map.of_pairs([("town", read_cell(town)), ("sale price", read_cell("£5"))])
  parsed(source).fill(cells)
}

test "slots are filled, and the words around them are kept" {
  expect fill_with_town("Big  sale", "") == "Big  sale"
  expect fill_with_town(`{town}: {sale price} in {town}!`, "Ely") == "Ely: £5 in Ely!"
  expect fill_with_town(`{ Town }{Sale Price}`, " 東京\u{3000}") == "東京£5"
}

test "a cell with nothing to see fills no slot" {
  town = each("", "  ", "\u{a0}", "\u{200b}")
  expect fill_with_town(`In {town}`, town) fails Unfilled { slot: "town", flaw: :blank }
}

const errors: List<Text> = [
  "#N/A", "#REF!", "#VALUE!", "#DIV/0!", "#NAME?", "#NUM!", "#NULL!", "#SPILL!", "#CALC!",
  "#ERROR!",
]

test "no spreadsheet error fills a slot, however it's padded" {
  padding = each("", " ", "\t", "\u{a0}", "\u{3000}")
  for error in errors {
    expect fill_with_town(`In {town}`, "{padding}{error}{padding}") fails Unfilled {
      flaw: :error,
      ..,
    }
  }
}

test "a cell that only resembles a spreadsheet error is used as written" {
  for error in errors {
    for town in ["{error} x", "x {error}", "#{error}", error.lower_ascii(), "{error[1..]}"] {
      expect fill_with_town(`{town}`, town) == town
    }
  }

  town = each("#", "#1 for sofas", "#REF", "#####")
  expect fill_with_town(`{town}`, town) == town
}

test "a cell can't bring in a slot or a line break" {
  town = each(`{sale price}`, `}`, "\u{ff5b}town\u{ff5d}")
  expect fill_with_town(`In {town}`, town) fails Unfilled { slot: "town", flaw: :brace }
  expect fill_with_town(`In {town}`, "St\nIves") fails Unfilled { slot: "town", flaw: :control }
}

test "a mistyped slot is refused" {
  expect complaint(parsed, `In {twon}`) == `1: the data table has no column for {twon}`
  expect complaint(parsed, `In {}`) == `1: the data table has no column for {}`
  expect complaint(parsed, `In {{town}}`) == `1: the data table has no column for {{town}`
  expect complaint(parsed, `In {town`) == "1: a slot has no closing brace"
  expect complaint(parsed, each(`In town}`, "In \u{ff5b}town\u{ff5d}"))
    == `1: there's a stray or full-width brace. Write a slot as {town}`
}

test "a wording is one line with something to see" {
  expect complaint(parsed, each("", "\u{200b}")) == "1: the wording is blank"
  expect complaint(parsed, "a\tb") == "1: the wording contains a tab or another control character"
}
