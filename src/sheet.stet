// A CSV file with a header row, as a spreadsheet saves it.
import csv
import unicode
import ./mistake { Mistake }

pub data Row { line: Int, cells: List<Text> }

// The columns' names are in the form of `unicode.name_key`, and each row has a cell for each.
pub type Sheet { pub readonly columns: List<Text>, pub readonly rows: List<Row> }

pub fn parse(text: Str, required: [Str]) -> Sheet {
  sheet = read(text) catch e { fail Mistake { line: e.line, message: "{e.kind.message()}" } }
  for name in required {
    if not sheet.columns.has(name) {
      fail Mistake { line: 1, message: "there's no column named \"{name}\"" }
    }
  }

  if sheet.rows.is_empty() {
    fail Mistake { line: 1, message: "there are no rows under the header" }
  }

  sheet
}

fn read(text: Str) -> Sheet {
  var reader = csv.named_reader(text, csv.guess_separator(text)), rows = List<Row>()
  reader.rename_columns(name => unicode.name_key(name))
  while reader.next() {
    if reader.row.all(cell => cell.is_blank()) { continue }
    rows.push(Row { line: reader.line, cells: reader.row })
  }

  Sheet { columns: reader.names, rows }
}

// `column` has to be one that `parse` was told to require.
pub fn Sheet.cell(self, row: Row, column: Str) -> Str {
  at = @columns.find(column) else panic("the column wasn't required")
  unicode.trim(row.cells[at])
}
