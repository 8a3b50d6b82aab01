// The upload table: CSV with every cell in quotes, and a row for each ad.
import ./ad { Ad }
import ./deck { Deck }
import ./placement { FieldKind }
import ./tables { Listing }

// There are as many headline and description columns as any ad in the deck needs.
pub type Upload { headlines: Size, descriptions: Size, pub readonly text: Text }

pub fn Upload.new(deck: Deck) -> Upload {
  headlines = columns_needed(deck, :headline)
  descriptions = columns_needed(deck, :description)
  var header: List<Text> = ["Ad", "Placement", "Town", "Product"]
  for number in 1..=headlines { header.push(FieldKind.headline.heading(number)) }
  for number in 1..=descriptions { header.push(FieldKind.description.heading(number)) }
  header.push("Small print")

  Upload { headlines, descriptions, text: quoted_row(header) }
}

fn columns_needed(deck: Deck, kind: FieldKind) -> Size {
  deck.ads.map(ad_copy => ad_copy.fields.count(field => field.kind == kind)).max() else 0
}

pub fn Upload.add(edit self, name: Str, listing: Listing, ad: Ad) {
  labels: List<Text> = [name, ad.placement.name, listing.town, listing.product]
  @text.add(quoted_row(labels + @wording_cells(ad)))
}

fn Upload.wording_cells(self, ad: Ad) -> List<Text> {
  // The cells line up with the header, and hold every line whole, and then all the small print.
  claim result.size == @headlines + @descriptions + 1
  claim every line in ad.lines { result.has(line.wording.text) }
  claim result[result.size - 1] == ad.small_print.join(" ")

  var cells = cells_of_kind(ad, :headline, @headlines)
  cells.append(cells_of_kind(ad, :description, @descriptions))
  cells.push(ad.small_print.join(" "))
  cells
}

fn cells_of_kind(ad: Ad, kind: FieldKind, columns: Size) -> List<Text> {
  require ad.lines.count(line => line.kind == kind) <= columns
  claim result.size == columns
  claim every line in ad.lines {
    if line.kind == kind { result.has(line.wording.text) }
  }

  var cells = List<Text>()
  for line in ad.lines {
    if line.kind == kind { cells.push(line.wording.text) }
  }

  cells.grow_to(columns, "")
  cells
}

// The csv library's writer quotes only the cells that need it.
fn quoted_row(cells: [Text]) -> Text {
  cells.map(cell => "\"{cell.replace(`"`, `""`)}\"").join(",") + "\r\n"
}
