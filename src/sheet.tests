test "a spreadsheet's habits are accepted" {
  s = each(",", ";", "\t")
  sheet = parse("\u{feff} Town{s}PRICE\r\n\r\n{s}\r\n Ely {s}\"1,5\"\r\n", ["town"])
  expect sheet.columns == ["town", "price"]
  expect sheet.rows == [Row { line: 4, cells: [" Ely ", "1,5"] }]
  expect sheet.cell(sheet.rows[0], "town") == "Ely"
}

test "a table needs its columns, and a row" {
  expect parse(each("", "city\nEly"), ["town"]) fails Mistake {
    line: 1,
    message: "there's no column named \"town\"",
  }

  expect parse("town\n", ["town"]) fails Mistake {
    line: 1,
    message: "there are no rows under the header",
  }
}

test "a cell can't end up under the wrong name" {
  expect parse("town,price\nEly,£5\nDiss,£1,299", []) fails Mistake { line: 3, .. }
  expect parse("town,price\nEly,\"£5", []) fails Mistake { line: 2, .. }
  expect parse("price,Price\n£5,£6", []) fails Mistake { line: 1, .. }
}

test "a blank row is skipped, even if it's short or above the header" {
  sheet = parse(each("town,price\n  \nEly,£5", ",\ntown,price\nEly,£5"), ["town"])
  expect sheet.columns == ["town", "price"]
  expect sheet.rows == [Row { line: 3, cells: ["Ely", "£5"] }]
}

test "commas in a heading aren't taken for the separator" {
  sheet = parse("town;product;size (w, h, d, cm)\nUlm;Sofa;200, 80, 90", ["town", "product"])
  expect sheet.rows == [Row { line: 2, cells: ["Ulm", "Sofa", "200, 80, 90"] }]
}

table Content | text: Str {
  nothing     | ""
  space       | " "
  word        | "sofa"
  commas      | "w, h, d, cm"
  semicolons  | "w; h; d; cm"
  tabs        | "w\th\td\tcm"
  bars        | "w|h|d|cm"
  quote       | `55" TV`
}

type BlankCells = Int where 1 <= it <= 5
data BlankRow { cells: BlankCells, is_spaced: Bool }
data DrawnRow { blank_before: BlankRow?, note: Content }

// A spreadsheet quotes only the cells that need it.
fn saved(cells: [Str], separator: Str) -> Text {
  quoted = cells.map(cell => if cell.contains(separator) or cell.has('"') {
    `"` + cell.replace(`"`, `""`) + `"`
  } else {
    "{cell}"
  })

  quoted.join(separator) + "\r\n"
}

test "a table reads back as saved, whatever its headings and blank rows are" (
  header: DrawnRow,
  first: DrawnRow,
  more: List<DrawnRow>,
) {
  separator = each(",", ";", "\t")
  var text = "", rows = List<Row>()
  for at, row in [header, first] + more {
    if row.blank_before is some(blank) {
      text.add(saved(List.filled(blank.cells, if blank.is_spaced { " " } else { "" }), separator))
    }

    (town, product) = if at == 0 { ("town", "product") } else { ("Ely", "Beds") }
    rows.push(Row { line: text.count("\n") + 1, cells: [town, product, row.note.text] })
    text.add(saved([town, product, row.note.text], separator))
  }

  sheet = parse(text, ["town", "product"])
  expect sheet.columns == ["town", "product", header.note.text.trim().lower_ascii()]
  expect sheet.rows == rows[1..]
}
