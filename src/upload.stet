// The upload table: CSV with every cell in quotes, and a row for each ad.
import ./ad { Ad }
import ./deck { AdCopy, Deck }
import ./placement { FieldKind }
import ./tables { Listing }

// There are as many headline and description columns as any ad in the deck needs.
pub type Upload { headlines: Size, descriptions: Size, pub readonly text: Text }

// The claims describe the header and every row from one list of columns.
pub spec type Column =
  | name
  | placement
  | town
  | product
  | field(FieldKind, number: Int)
  | small_print

pub spec fn Upload.columns(self) -> [Column] {
  [Column.name, :placement, :town, :product]
    + range_list(0, @headlines).map(i => Column.field(:headline, i + 1))
    + range_list(0, @descriptions).map(i => Column.field(:description, i + 1))
    + [Column.small_print]
}

spec fn heading(column: Column) -> [u8] {
  match column {
    :name => "Ad".bytes
    :placement => "Placement".bytes
    :town => "Town".bytes
    :product => "Product".bytes
    :field(:headline, number) => "Headline ".bytes + signed_decimal(number)
    :field(:description, number) => "Description ".bytes + signed_decimal(number)
    :small_print => "Small print".bytes
  }
}

spec fn content(column: Column, name: Str, listing: Listing, ad: Ad) -> [u8] {
  match column {
    :name => name.bytes
    :placement => ad.placement.name.bytes
    :town => listing.town.bytes
    :product => listing.product.bytes
    :field(kind, number) => numbered_line(ad, kind, number)
    :small_print => ad.small_print.map(text => text.bytes).join(" ")
  }
}

// Such as the ad's second headline. It's blank if the ad has fewer.
spec fn numbered_line(ad: Ad, kind: FieldKind, number: Int) -> [u8] {
  line = ad.lines.filter(line => line.kind == kind).get(number - 1) else return []
  line.wording.text.bytes
}

spec fn as_csv(cells: [[u8]]) -> [u8] {
  opaque
  cells.map(cell => `"`.bytes + cell.replace(`"`, `""`) + `"`.bytes).join(",") + "\r\n".bytes
}

pub spec fn header_row(columns: [Column]) -> [u8] { as_csv(columns.map(column => heading(column))) }

pub spec fn ad_row(columns: [Column], name: Str, listing: Listing, ad: Ad) -> [u8] {
  opaque
  as_csv(columns.map(column => content(column, name, listing, ad)))
}

pub spec fn Upload.room(self, kind: FieldKind) -> Int {
  if kind == :headline { @headlines } else { @descriptions }
}

pub spec fn Upload.has_room_for(self, ad_copy: AdCopy) -> Bool {
  every kind: FieldKind {
    ad_copy.fields.count(field => field.kind == kind) <= @room(kind)
  }
}

pub fn Upload.new(deck: Deck) -> Upload {
  claim result.text.bytes == header_row(result.columns())
  claim every ad_copy in deck.ads { result.has_room_for(ad_copy) }

  headlines = columns_needed(deck, :headline)
  descriptions = columns_needed(deck, :description)
  var header: List<Text> = ["Ad", "Placement", "Town", "Product"]
  header.append(headings(:headline, headlines))
  header.append(headings(:description, descriptions))
  header.push("Small print")

  upload = Upload { headlines, descriptions, text: quoted_row(header) }
  prove header.map(cell => cell.bytes) == upload.columns().map(column => heading(column))
  upload
}

fn headings(kind: FieldKind, columns: Size) -> List<Text> {
  claim result.size == columns
  claim every i, text in result { text.bytes == heading(:field(kind, i + 1)) }

  List.filled_by(columns, i => kind.heading(i + 1))
}

fn columns_needed(deck: Deck, kind: FieldKind) -> Size {
  deck.ads.map(ad_copy => ad_copy.fields.count(field => field.kind == kind)).max() else 0
}

pub fn Upload.add(edit self, name: Str, listing: Listing, ad: Ad) {
  // There's a column for every line.
  proved require every kind: FieldKind { ad.lines.count(line => line.kind == kind) <= @room(kind) }
  claim @text.bytes == (old @text).bytes + ad_row(@columns(), name, listing, ad)
  claim @headlines == old @headlines and @descriptions == old @descriptions

  labels: List<Text> = [name, ad.placement.name, listing.town, listing.product]
  cells = labels + @wording_cells(ad)
  prove cells.map(cell => cell.bytes)
    == @columns().map(column => content(column, name, listing, ad))
  @text.add(quoted_row(cells))
}

fn Upload.wording_cells(self, ad: Ad) -> List<Text> {
  // The cells line up with the header, and each line is whole, in its own column.
  claim result.size == @headlines + @descriptions + 1
  claim every i in 0..@headlines { result[i].bytes == numbered_line(ad, :headline, i + 1) }
  claim every i in 0..@descriptions {
    result[@headlines + i].bytes == numbered_line(ad, :description, i + 1)
  }

  claim result[result.size - 1] == ad.small_print.join(" ")

  // No line is left out for want of a column.
  claim every line in ad.lines { result.has(line.wording.text) }

  var cells = cells_of_kind(ad, :headline, @headlines)
  cells.append(cells_of_kind(ad, :description, @descriptions))
  cells.push(ad.small_print.join(" "))
  cells
}

fn cells_of_kind(ad: Ad, kind: FieldKind, columns: Size) -> List<Text> {
  require ad.lines.count(line => line.kind == kind) <= columns
  claim result.size == columns
  claim every i, cell in result { cell.bytes == numbered_line(ad, kind, i + 1) }
  claim every line in ad.lines {
    if line.kind == kind { result.has(line.wording.text) }
  }

  var cells = List<Text>()
  for line in ad.lines {
    if line.kind == kind { cells.push(line.wording.text) }
  }

  cells.grow_to(columns, "")
  cells
}

// The csv library's writer quotes only the cells that need it.
fn quoted_row(cells: [Text]) -> Text {
  claim result.bytes == as_csv(cells.map(cell => cell.bytes))

  cells.map(cell => "\"{cell.replace(`"`, `""`)}\"").join(",") + "\r\n"
}
