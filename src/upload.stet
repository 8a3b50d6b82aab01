// The upload table: CSV with every cell in quotes, and a row for each ad.
part proofs/upload

import ./ad { Ad, Line }
import ./export { exported, exported_text }
import ./layout { Column, Content, Layout, Part }
import ./placement { FieldKind }
import ./tables { Listing }

pub type Upload { pub readonly layout: Layout, pub readonly text: Text }

spec fn cell_bytes(content: Content, name: Str, listing: Listing, ad: Ad) -> [u8] {
  match content {
    :text(parts) => parts.flat_map(part => part_bytes(part, name, listing, ad))
    :line(kind, number) => numbered_line(ad, kind, number)
    :small_print => ad.small_print.map(text => text.bytes).join(" ")
  }
}

spec fn part_bytes(part: Part, name: Str, listing: Listing, ad: Ad) -> [u8] {
  match part {
    :piece(piece) => piece.filled(listing.cells)
    :ad => name.bytes
    :placement => ad.placement.name.bytes
    :town => listing.town.bytes
    :product => listing.product.bytes
  }
}

// Such as the ad's second headline. It's blank if the ad has fewer.
spec fn numbered_line(ad: Ad, kind: FieldKind, number: Int) -> [u8] {
  line = ad.lines.filter(line => line.kind == kind).get(number - 1) else return []
  exported(ad, line, number)
}

spec fn as_csv(cells: [[u8]]) -> [u8] {
  opaque
  cells.map(cell => `"`.bytes + cell.replace(`"`, `""`) + `"`.bytes).join(",") + "\r\n".bytes
}

pub spec fn header_row(columns: [Column]) -> [u8] {
  as_csv(columns.map(column => column.heading.bytes))
}

pub spec fn ad_row(columns: [Column], name: Str, listing: Listing, ad: Ad) -> [u8] {
  opaque
  as_csv(columns.map(column => cell_bytes(column.content, name, listing, ad)))
}

pub fn Upload.new(take layout: Layout) -> Upload {
  claim result.layout == layout and result.text.bytes == header_row(layout.columns)

  text = quoted_row(layout.columns.map(column => column.heading))
  Upload { layout, text }
}

pub fn Upload.add(edit self, name: Str, listing: Listing, ad: Ad) {
  proved require has_columns_for(@layout, ad) and @layout.can_fill(listing.cells)
  claim @text.bytes == (old @text).bytes + ad_row(@layout.columns, name, listing, ad)
  claim @layout == old @layout

  @text.add(quoted_row(row_cells(@layout, name, listing, ad)))
}

// There's a column for every line, and a place for the small print.
pub spec fn has_columns_for(layout: Layout, ad: Ad) -> Bool {
  ad.small_print_place == layout.small_print_place()
    and ad.can_export_small_print()
    and every kind: FieldKind {
      every i in 0..ad.lines.count(line => line.kind == kind) { layout.has(:line(kind, i + 1)) }
    }
}

fn row_cells(layout: Layout, name: Str, listing: Listing, ad: Ad) -> List<Text> {
  proved require has_columns_for(layout, ad)
  claim result.map(cell => cell.bytes)
    == layout.columns.map(column => cell_bytes(column.content, name, listing, ad))

  // No line is left out for want of a column, and nor is any small print.
  claim every line in ad.lines {
    any cell in result { cell.bytes.starts_with(line.wording.text.bytes) }
  }

  claim ad.small_print.is_empty() or any cell in result {
    cell.bytes.ends_with(ad.small_print.map(text => text.bytes).join(" "))
  }

  cells = layout.columns.map(column => cell_text(column.content, name, listing, ad))
  prove every line in ad.lines {
    any cell in cells { cell.bytes.starts_with(line.wording.text.bytes) }
  } by {
    line_has_cell(layout, name, listing, ad, cells, line)
  }

  proof small_print_has_cell(layout, name, listing, ad, cells)
  cells
}

fn cell_text(content: Content, name: Str, listing: Listing, ad: Ad) -> Text {
  claim result.bytes == cell_bytes(content, name, listing, ad)

  match content {
    :text(parts) => text_cell(parts, name, listing, ad)
    :line(kind, number) => line_cell(ad, kind, number)
    :small_print => ad.small_print.join(" ")
  }
}

fn text_cell(parts: [Part], name: Str, listing: Listing, ad: Ad) -> Text {
  claim result.bytes == parts.flat_map(part => part_bytes(part, name, listing, ad))

  var text = ""
  for part in parts {
    match part {
      :piece(piece) =>
        text.add(piece.fill(listing.cells) catch _ { panic("the ad should have been withheld") })
      :ad => text.add(name)
      :placement => text.add(ad.placement.name)
      :town => text.add(listing.town)
      :product => text.add(listing.product)
    }
  }

  text
}

fn line_cell(ad: Ad, kind: FieldKind, number: Int) -> Text {
  claim result.bytes == numbered_line(ad, kind, number)
  claim ad.placement.counted(result) <= ad.placement.limit(kind)

  var seen = 0
  for at, line in ad.lines {
    invariant seen == ad.lines[..at].filter(other => other.kind == kind).size

    if line.kind != kind { continue }
    seen += 1
    if seen == number {
      proof filter_join(ad.lines[..at + 1], ad.lines[at + 1..], other => other.kind == kind)
      return exported_text(ad, at)
    }
  }

  ""
}

// The csv library's writer quotes only the cells that need it.
fn quoted_row(cells: [Text]) -> Text {
  claim result.bytes == as_csv(cells.map(cell => cell.bytes))

  cells.map(cell => "\"{cell.replace(`"`, `""`)}\"").join(",") + "\r\n"
}
