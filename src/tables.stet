// Reads the two tables: the client's data, and the placements' limits.
import unicode
import ./mistake { Mistake }
import ./placement { Limit, Placement, WideCount }
import ./sheet { Row, Sheet }
import ./template { Cells, ClientValue }

// One row of the client's data, which is a product in a town.
pub data Listing { line: Int, town: ClientValue, product: ClientValue, cells: Cells }
pub data ClientData { columns: List<Text>, listings: List<Listing> }

const labels: [Str] = ["town", "product"]

pub fn parse_client_data(text: Str) -> ClientData {
  parsed = sheet.parse(text, labels)
  ClientData {
    columns: parsed.columns.filter(column => not column.is_empty()),
    listings: parsed.rows.map(row => read_listing(parsed, row)),
  }
}

fn read_listing(parsed: Sheet, row: Row) -> Listing {
  // Skipping it wouldn't do, since the rows below may have their columns in another order.
  if is_header(parsed, row) {
    fail Mistake { line: row.line, message: "this row is another header. Keep only the first" }
  }

  var cells: Cells = Map()
  for at, column in parsed.columns { cells[column] = template.read_cell(row.cells[at]) }

  town = read_label(parsed, row, "town")
  Listing { line: row.line, town, product: read_label(parsed, row, "product"), cells }
}

// Joining two files leaves the second one's header among the rows, perhaps with a byte-order mark.
fn is_header(parsed: Sheet, row: Row) -> Bool {
  labels.any(label => parsed.columns.has(as_column(parsed.cell(row, label))))
    and labels.all(label => row.cells.any(cell => as_column(cell) == label))
}

fn as_column(cell: Str) -> Text { unicode.name_key(cell.trim_prefix("\u{feff}")) }

pub fn parse_placements(text: Str) -> List<Placement> {
  parsed = sheet.parse(text, ["placement", "headline", "description", "small print", "wide"])
  var placements = List<Placement>(), seen = Set<Text>()
  for row in parsed.rows {
    name = template.read_value(parsed.cell(row, "placement")) catch flaw {
      fail Mistake { line: row.line, message: "the placement {flaw.phrase}" }
    }

    if not seen.add(unicode.name_key(name)) {
      fail Mistake { line: row.line, message: "there's already a placement named \"{name}\"" }
    }

    placements.push(Placement {
      name,
      headline: read_limit(parsed, row, "headline"),
      description: read_limit(parsed, row, "description"),
      small_print: read_limit(parsed, row, "small print"),
      wide: read_wide_count(parsed, row),
    })
  }

  placements
}

// A label identifies an ad in the upload table, so there's nothing to fall back on.
fn read_label(parsed: Sheet, row: Row, column: Str) -> ClientValue {
  match template.read_cell(parsed.cell(row, column)) {
    :value(value) => value
    :unusable(flaw) => fail Mistake { line: row.line, message: "the {column} {flaw.phrase}" }
  }
}

fn read_limit(parsed: Sheet, row: Row, column: Str) -> Limit {
  if parsed.cell(row, column).to_int() is some(limit) and limit >= 0 { return limit }
  fail Mistake { line: row.line, message: "the {column} limit must be a whole number, 0 or more" }
}

fn read_wide_count(parsed: Sheet, row: Row) -> WideCount {
  match parsed.cell(row, "wide") {
    "1" => 1
    "2" => 2
    else => fail Mistake { line: row.line, message: "a wide character must count as 1 or 2" }
  }
}
