// Which columns the upload table has, and what goes in each.
import unicode
import ./ad { SmallPrintPlace }
import ./deck { AdCopy, Deck }
import ./mistake { Mistake }
import ./placement { FieldKind }
import ./sheet
import ./template { Cells, Piece, Unfilled }

// A piece is filled as it is in the copy. The other parts are the names that identify an ad.
pub type Part = piece(Piece) | ad | placement | town | product

// Any content but `text` is a copy slot. A line's `number` counts those of its kind from 1.
pub type Content = text(List<Part>) | line(FieldKind, number: Int) | small_print

pub data Column { heading: Text, content: Content }

// A column of the layout, and a slot in it that has no value in some row.
pub data UnfilledColumn { heading: Text, unfilled: Unfilled }

pub type Layout { pub readonly columns: List<Column> }
  // No copy slot is used twice.
  claim every i, later in @columns {
    every j in 0..i {
      later.content is :text(_) or @columns[j].content != later.content
    }
  }

pub fn Layout.has(self, content: Content) -> Bool {
  @columns.any(column => column.content == content)
}

pub fn Layout.small_print_place(self) -> SmallPrintPlace {
  // The code and the claims on each ad both call this, so they couldn't show a slip in it.
  claim (result == :own_column) == any column in @columns { column.content is :small_print }

  if @has(:small_print) { :own_column } else { :in_description }
}

// There's a column for each of the ad's headlines and descriptions.
pub spec fn Layout.has_room_for(self, ad_copy: AdCopy) -> Bool {
  every kind: FieldKind {
    every i in 0..ad_copy.count(kind) { @has(:line(kind, i + 1)) }
  }
}

// The run makes no ad that has no placement, so that one needs no columns.
pub spec fn Layout.covers(self, deck: Deck) -> Bool {
  every ad_copy in deck.ads { ad_copy.placements.is_empty() or @has_room_for(ad_copy) }
}

// Each of the layout's data slots has a value in this row.
pub spec fn Layout.can_fill(self, cells: Cells) -> Bool {
  every column in @columns { column.content.can_fill(cells) }
}

pub spec fn Content.can_fill(self, cells: Cells) -> Bool {
  :text(parts) = self else return true
  every part in parts {
    if part is :piece(piece) { piece.can_fill(cells) }
  }
}

// A column with this heading has this slot, and its cell has this flaw.
pub spec fn Layout.lacks(self, lack: UnfilledColumn, cells: Cells) -> Bool {
  lack.unfilled.is_true_of(cells) and any column in @columns {
    column.heading == lack.heading
      and column.content is :text(parts)
      and any part in parts { part is :piece(:slot(slot)) and slot == lack.unfilled.slot }
  }
}

pub fn Layout.unfilled_columns(self, cells: Cells) -> List<UnfilledColumn> {
  claim result.is_empty() == @can_fill(cells)
  claim every lack in result { @lacks(lack, cells) }

  var lacking = List<UnfilledColumn>()
  for column in @columns {
    if column.content is :text(parts) and first_unfilled(parts, cells) is some(unfilled) {
      lacking.push(UnfilledColumn { heading: column.heading, unfilled })
    }
  }

  lacking
}

fn first_unfilled(parts: [Part], cells: Cells) -> Unfilled? {
  for part in parts {
    :piece(piece) = part else continue
    _ = piece.fill(cells) catch unfilled { return unfilled }
  }

  none
}

// There are as many headline and description columns as any ad in the deck needs.
pub fn standard(deck: Deck) -> Layout {
  spec headlines = columns_needed(deck, :headline)
  spec descriptions = columns_needed(deck, :description)
  claim result.columns.size == 4 + headlines + descriptions + 1
  claim result.columns[0] == Column { heading: "Ad", content: :text([:ad]) }
  claim result.columns[1] == Column { heading: "Placement", content: :text([:placement]) }
  claim result.columns[2] == Column { heading: "Town", content: :text([:town]) }
  claim result.columns[3] == Column { heading: "Product", content: :text([:product]) }
  claim every i in 0..headlines { is_line_column(result.columns[4 + i], :headline, i + 1) }
  claim every i in 0..descriptions {
    is_line_column(result.columns[4 + headlines + i], :description, i + 1)
  }

  claim result.columns.last() == Column { heading: "Small print", content: :small_print }
  claim result.covers(deck)

  // Without a layout of the writer's own, small print has its column and no row is withheld.
  claim result.small_print_place() == :own_column
  claim every cells: Cells { result.can_fill(cells) }

  var columns: List<Column> = [
    Column { heading: "Ad", content: :text([:ad]) },
    Column { heading: "Placement", content: :text([:placement]) },
    Column { heading: "Town", content: :text([:town]) },
    Column { heading: "Product", content: :text([:product]) },
  ]

  columns.append(line_columns(:headline, columns_needed(deck, :headline)))
  columns.append(line_columns(:description, columns_needed(deck, :description)))
  columns.push(Column { heading: "Small print", content: :small_print })
  Layout { columns }
}

spec fn is_line_column(column: Column, kind: FieldKind, number: Int) -> Bool {
  title = if kind == :headline { "Headline ".bytes } else { "Description ".bytes }
  column.heading.bytes == title + signed_decimal(number)
    and column.content is :line(its_kind, its_number)
    and its_kind == kind
    and its_number == number
}

fn line_columns(kind: FieldKind, count: Size) -> List<Column> {
  claim result.size == count
  claim every i, column in result { is_line_column(column, kind, i + 1) }

  List.filled_by(count, i => Column { heading: kind.heading(i + 1), content: :line(kind, i + 1) })
}

fn columns_needed(deck: Deck, kind: FieldKind) -> Size {
  deck.ads.map(ad_copy => ad_copy.count(kind)).max() else 0
}

// `data_columns` are those of the client's data, which slots may name.
pub fn parse(text: Str, data_columns: [Text], deck: Deck) -> Layout {
  claim if succeeds { result.covers(deck) }

  parsed = sheet.parse(text, ["heading", "value"])
  var layout = Layout { columns: [] }, headings = Set<Text>()
  for row in parsed.rows {
    line = row.line
    heading = template.read_value(parsed.cell(row, "heading")) catch flaw {
      fail Mistake { line, message: "the heading {flaw.phrase}" }
    }

    if not headings.add(unicode.name_key(heading)) {
      fail Mistake { line, message: "there's already a column headed \"{heading}\"" }
    }

    value = parsed.cell(row, "value")
    content = read_content(value, data_columns, line)
    if content is not :text(_) and layout.has(content) {
      fail Mistake { line, message: "there's already a column for {value}" }
    }

    layout.columns.push(Column { heading, content })
  }

  for ad_copy in deck.ads {
    if not ad_copy.placements.is_empty() { layout.check_room_for(ad_copy) }
  }

  layout
}

fn Layout.check_room_for(self, ad_copy: AdCopy) {
  claim succeeds == @has_room_for(ad_copy)

  for at, kind in FieldKind.all {
    invariant every done in FieldKind.all[..at] {
      every i in 0..ad_copy.count(done) { @has(:line(done, i + 1)) }
    }

    for i in 0..ad_copy.count(kind) {
      if @has(:line(kind, i + 1)) { continue }
      fail Mistake {
        line: 1,
        message: "the ad \"{ad_copy.name}\" needs a column for \{{kind.name} {i + 1}}",
      }
    }
  }
}

fn read_content(value: Str, data_columns: [Text], line: Int) -> Content {
  if template.is_invisible(value) { return :text([]) }
  written = template.parse_with(
    value,
    line,
    slot => slot is "ad" | "placement" or copy_slot(slot) is not none or data_columns.has(slot),
  )

  if written.pieces is [:slot(slot)] and copy_slot(slot) is some(content) { return content }
  :text(written.pieces.map(piece => read_part(piece, line)))
}

fn read_part(piece: Piece, line: Int) -> Part {
  match piece {
    :slot("ad") => :ad
    :slot("placement") => :placement
    :slot(slot) if copy_slot(slot) is not none => fail Mistake {
      line,
      message: "\{{slot}} can't share its value with anything",
    }
    else => :piece(piece)
  }
}

fn copy_slot(slot: Str) -> Content? {
  if slot == "small print" { return :small_print }
  (word, some(digits)) = slot.cut(' ') else return none
  number = try digits.to_int()
  if number < 1 or digits != "{number}" { return none }
  :line(try FieldKind.from_name(word), number)
}
