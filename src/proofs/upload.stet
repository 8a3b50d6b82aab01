// The lemmas that find the cell for each line of an ad, and for its small print.
part of upload

spec fn is_row(cells: [Text], layout: Layout, name: Str, listing: Listing, ad: Ad) -> Bool {
  cells.size == layout.columns.size and every at, column in layout.columns {
    cells[at].bytes == cell_bytes(column.content, name, listing, ad)
  }
}

proof fn line_has_cell(
  layout: Layout,
  name: Str,
  listing: Listing,
  ad: Ad,
  cells: [Text],
  line: Line,
) {
  require has_columns_for(layout, ad), is_row(cells, layout, name, listing, ad), ad.lines.has(line)
  claim any cell in cells { cell.bytes.starts_with(line.wording.text.bytes) }

  spec alike = ad.lines.filter(other => other.kind == line.kind)
  if alike.find(line) is some(i) { prove layout.has(:line(line.kind, i + 1)) }
}

proof fn small_print_has_cell(layout: Layout, name: Str, listing: Listing, ad: Ad, cells: [Text]) {
  require has_columns_for(layout, ad), is_row(cells, layout, name, listing, ad)

  spec whole = ad.small_print.map(text => text.bytes).join(" ")
  claim ad.small_print.is_empty() or any cell in cells { cell.bytes.ends_with(whole) }
}
