import csv

test "every cell is quoted, and nothing else is changed" {
  expect quoted_row(["", `55" TV, £5`, "-20% off"]) == `"","55"" TV, £5","-20% off"` + "\r\n"
}

test "a CSV reader gets the same cells back" (first: Text, rest: List<Text>) {
  var cells = rest
  cells.insert(0, first)
  expect csv.rows(quoted_row(cells), ',') == [cells]
}
