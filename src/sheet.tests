test "a spreadsheet's habits are accepted" {
  s = each(",", ";", "\t")
  sheet = parse("\u{feff} Town{s}PRICE\r\n\r\n{s}\r\n Ely {s}\"1,5\"\r\n", ["town"])
  expect sheet.columns == ["town", "price"]
  expect sheet.rows == [Row { line: 4, cells: [" Ely ", "1,5"] }]
  expect sheet.cell(sheet.rows[0], "town") == "Ely"
}

test "a table needs its columns, and a row" {
  expect parse(each("", "city\nEly"), ["town"]) fails Mistake {
    line: 1,
    message: "there's no column named \"town\"",
  }

  expect parse("town\n", ["town"]) fails Mistake {
    line: 1,
    message: "there are no rows under the header",
  }
}

test "a cell can't end up under the wrong name" {
  expect parse("town,price\nEly,£5\nDiss,£1,299", []) fails Mistake { line: 3, .. }
  expect parse("town,price\nEly,\"£5", []) fails Mistake { line: 2, .. }
  expect parse("price,Price\n£5,£6", []) fails Mistake { line: 1, .. }
}
