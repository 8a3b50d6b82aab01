// A CSV file with a header row, as a spreadsheet saves it.
import csv
import unicode
import ./mistake { Mistake }

pub data Row { line: Int, cells: List<Text> }

// The columns' names are in the form of `unicode.name_key`, and each row has a cell for each.
pub type Sheet { pub readonly columns: List<Text>, pub readonly rows: List<Row> }

pub fn parse(text: Str, required: [Str]) -> Sheet {
  var reader = csv.reader(text, find_separator(text, required))
  header = read_header(edit reader)
  for name in required {
    if not header.cells.has(name) { fail header.mistake("there's no column named \"{name}\"") }
  }

  names = header.cells.filter(name => not name.is_empty())
  if Set.of(names).size < names.size { fail header.mistake("two columns have the same name") }

  var rows = List<Row>()
  while next_row(edit reader) is some(row) {
    if row.cells.size != header.cells.size {
      fail row.mistake("a row has a different number of cells than the header")
    }

    rows.push(row)
  }

  if rows.is_empty() { fail header.mistake("there are no rows under the header") }
  Sheet { columns: header.cells, rows }
}

fn Row.mistake(self, message: Str) -> Mistake { Mistake { line: @line, message } }

// The separator is one that gives the header its required columns. If none does, the likeliest
// gives the most useful complaint.
fn find_separator(text: Str, required: [Str]) -> csv.Separator {
  likeliest = csv.guess_separator(text)
  for separator in [likeliest, ',', ';', '\t'] {
    var reader = csv.reader(text, separator)
    header = read_header(edit reader) catch _ { continue }
    if required.all(name => header.cells.has(name)) { return separator }
  }

  likeliest
}

fn read_header(edit reader: csv.Reader) -> Row {
  row = next_row(edit reader) else return Row { line: 1, cells: [] }
  Row { line: row.line, cells: row.cells.map(name => unicode.name_key(name)) }
}

// Skips blank rows, however many cells they have.
fn next_row(edit reader: csv.Reader) -> Row? {
  loop {
    has_row = reader.next() catch e { fail Mistake { line: e.line, message: "{e.kind.message()}" } }
    if not has_row { return none }
    if not reader.row.all(cell => cell.is_blank()) {
      return Row { line: reader.line, cells: reader.row }
    }
  }
}

// `column` has to be one that `parse` was told to require.
pub fn Sheet.cell(self, row: Row, column: Str) -> Str {
  at = @columns.find(column) else panic("the column wasn't required")
  unicode.trim(row.cells[at])
}
