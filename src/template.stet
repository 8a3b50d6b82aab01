// Wording with slots, such as "{product} in {town}", and the cells that fill them.
import unicode
import ./mistake { Mistake }

// Any brace that reached an ad would look like an unfilled slot, so there's no way to write one.
pub type Finished = Text where not it.has('{') and not it.has('}')

pub table Flaw | phrase: Str {
  missing      | "isn't a column"
  blank        | "is blank"
  brace        | "contains a brace"
  control      | "contains a line break or another control character"
  error        | "is a spreadsheet error"
}

// What a spreadsheet saves in a cell whose formula failed.
fn is_spreadsheet_error(text: Str) -> Bool {
  text is "#N/A" | "#REF!" | "#VALUE!" | "#DIV/0!" | "#NAME?" | "#NUM!" | "#NULL!" | "#SPILL!"
    | "#CALC!" | "#ERROR!"
}

pub type Value = Finished where not it.is_empty()

// Nothing else can fill a slot, or be an ad's town or product.
pub type ClientValue = Value where not is_spreadsheet_error(it)

pub type Cell = value(ClientValue) | unusable(Flaw)

// One row of the client's data, by column name.
pub type Cells = Map<Text, Cell>

// Reads a cell of the client's data.
pub fn read_cell(raw: Str) -> Cell {
  claim if result is :value(value) { value == unicode.trim(raw) }

  value = read_value(raw) catch flaw { return :unusable(flaw) }
  if is_spreadsheet_error(value) { :unusable(:error) } else { :value(value) }
}

// Reads a name or a cell, or fails with its Flaw.
pub fn read_value(raw: Str) -> Value {
  text = unicode.trim(raw)
  if text.is_empty() or is_invisible(text) { fail Flaw.blank }
  if has_brace(text) { fail Flaw.brace }
  if text.chars.any(is_control) { fail Flaw.control }
  text
}

pub fn is_invisible(text: Str) -> Bool {
  text.chars.all(c => c.is_space() or unicode.is_default_ignorable(c))
}

// An East Asian keyboard types the full-width braces.
fn has_brace(text: Str) -> Bool {
  text.has('{') or text.has('}') or text.contains("\u{ff5b}") or text.contains("\u{ff5d}")
}

fn is_control(c: Char) -> Bool {
  c is '\u{0}'..='\u{1f}' | '\u{7f}'..='\u{9f}' | '\u{2028}' | '\u{2029}'
}

pub type Piece = words(Finished) | slot(Text)
pub data Template { pieces: List<Piece> }
pub data Unfilled { slot: Text, flaw: Flaw }

// Each slot has to name one of `columns`. `line` is only for reporting a mistake.
pub fn parse(source: Str, columns: [Text], line: Int) -> Template {
  parse_with(source, line, slot => columns.has(slot))
}

// `is_known` is given each slot's name in the form of `unicode.name_key`.
pub fn parse_with(source: Str, line: Int, is_known: fn(Text) -> Bool) -> Template {
  if is_invisible(source) { fail Mistake { line, message: "the wording is blank" } }
  if source.chars.any(is_control) {
    fail Mistake { line, message: "the wording contains a tab or another control character" }
  }

  var pieces = List<Piece>(), rest = source
  loop {
    (words, after_opening) = rest.cut('{')
    if has_brace(words) {
      fail Mistake { line, message: "there's a stray or full-width brace. Write a slot as \{town}" }
    }

    if not words.is_empty() { pieces.push(:words(words)) }
    inside = after_opening else return Template { pieces }
    (name, some(after_closing)) = inside.cut('}')
      else fail Mistake { line, message: "a slot has no closing brace" }

    column = unicode.name_key(name)
    if not is_known(column) {
      fail Mistake { line, message: "the data table has no column for \{{name}}" }
    }

    pieces.push(:slot(column))
    rest = after_closing
  }
}

// The wording with its slots left unfilled.
pub fn Template.source(self) -> Text {
  claim result.bytes == @as_written()

  @pieces
    .map(piece => match piece {
      :words(words) => "{words}"
      :slot(column) => "\{{column}}"
    })
    .join("")
}

pub spec fn Template.as_written(self) -> [u8] {
  opaque
  @pieces
    .map(piece => match piece {
      :words(words) => words.bytes
      :slot(column) => "\{{column}}".bytes
    })
    .join("")
}

pub spec fn Piece.can_fill(self, cells: Cells) -> Bool {
  match self {
    :words(_) => true
    :slot(column) => cells.get(column) is some(:value(_))
  }
}

pub spec fn Piece.filled(self, cells: Cells) -> [u8] {
  match self {
    :words(words) => words.bytes
    :slot(column) => if cells.get(column) is some(:value(value)) { value.bytes } else { [] }
  }
}

pub spec fn Template.can_fill(self, cells: Cells) -> Bool {
  every piece in @pieces { piece.can_fill(cells) }
}

// The text is all of the writer's words, in order, with each slot's whole value in its place.
pub spec fn Template.fills_to(self, cells: Cells, text: Str) -> Bool {
  @can_fill(cells) and text.bytes == @pieces.flat_map(piece => piece.filled(cells))
}

// The template has this slot, and its cell has this flaw.
pub spec fn Template.lacks(self, unfilled: Unfilled, cells: Cells) -> Bool {
  (any piece in @pieces { piece is :slot(column) and column == unfilled.slot })
    and unfilled.is_true_of(cells)
}

pub spec fn Unfilled.is_true_of(self, cells: Cells) -> Bool {
  match cells.get(@slot) {
    some(:value(_)) => false
    some(:unusable(flaw)) => flaw == @flaw
    none => @flaw == :missing
  }
}

pub fn Template.fill(self, cells: Cells) -> Finished {
  claim succeeds == @can_fill(cells)
  claim if succeeds { @fills_to(cells, result) }
  claim if fails unfilled { @lacks(unfilled, cells) }

  var text = ""
  for piece in @pieces { text.add(piece.fill(cells)) }
  text
}

// Returns the piece's words or its slot's value, or fails with Unfilled.
pub inline fn Piece.fill(self, cells: Cells) -> read Finished {
  claim succeeds == @can_fill(cells)
  claim if succeeds { result.bytes == @filled(cells) }
  claim if fails unfilled { self == :slot(unfilled.slot) and unfilled.is_true_of(cells) }

  match self {
    :words(words) => words
    :slot(slot) => match cells.get(slot) {
      some(:value(value)) => value
      some(:unusable(flaw)) => fail Unfilled { slot, flaw }
      none => fail Unfilled { slot, flaw: :missing }
    }
  }
}
