// Where an ad will run, and how much room it has there.
import unicode
import ./template { Finished }

pub table FieldKind | title: Str {
  headline          | "Headline"
  description       | "Description"
}

pub fn FieldKind.heading(self, number: Int) -> Text { "{@title} {number}" }

pub type Limit = Int where it >= 0
pub type WideCount = Int where 1 <= it <= 2

pub data Placement {
  name: Text,
  wide: WideCount,  // What one wide character counts as.
  headline: Limit,
  description: Limit,
  small_print: Limit,  // For all of an ad's small print together.
}

pub fn Placement.is_named(self, name: Str) -> Bool {
  unicode.name_key(@name) == unicode.name_key(name)
}

pub fn Placement.limit(self, kind: FieldKind) -> Limit {
  // The code and the claims on choosing both call this, so they couldn't show a slip in it.
  claim result == if kind == :headline { @headline } else { @description }

  match kind {
    :headline => @headline
    :description => @description
  }
}

// Every code point counts, even one that takes no room on screen, such as a combining accent.
// Counting less could pass a text that the platform then rejects.
pub spec fn Placement.counted(self, text: Str) -> Int {
  claim result >= 0

  text.char_list()
    .sum(c => if unicode.char_width(c) == 2 or is_wide_mark(c) { Int(@wide) } else { 1 })
}

// The count for these texts with a space between each two.
pub spec fn Placement.counted_joined(self, texts: [Finished]) -> Int {
  texts.sum(text => @counted(text)) + max(texts.size - 1, 0)
}

// So a limit on `counted_joined` is a limit on the cell that's exported.
pub proof fn joined_text_is_counted(placement: Placement, texts: [Finished], joined: Str) {
  require joined.bytes == texts.map(text => text.bytes).join(" ")
  claim placement.counted(joined) == placement.counted_joined(texts)
  decreases texts.size

  if texts.size > 1 {
    spec rest = texts[..texts.size - 1]
    spec last = texts[texts.size - 1]
    prove texts.map(text => text.bytes)[..texts.size - 1] == rest.map(text => text.bytes)
    spec size = rest.map(text => text.bytes).join(" ").size
    spec before: Str = joined[..size]
    joined_text_is_counted(placement, rest, before)
    spec chars = before.char_list() + [' '] + last.char_list()

    prove joined.char_list() == chars
  }
}

pub fn Placement.length(self, text: Str) -> Int {
  claim result == @counted(text)

  chars = text.char_list()
  chars.size + if @wide == 2 { chars.count(is_wide) } else { 0 }
}

pub fn Placement.joined_length(self, texts: [Finished]) -> Int {
  claim result == @counted_joined(texts)

  if texts.is_empty() { 0 } else { texts.sum(text => @length(text)) + texts.size - 1 }
}

// The length of a description that ends with this small print.
pub fn Placement.length_with(self, text: Finished, small_print: [Finished]) -> Int {
  claim result == @counted_joined([text] + small_print)

  @length(text) + if small_print.is_empty() { 0 } else { 1 + @joined_length(small_print) }
}

fn is_wide(c: Char) -> Bool { unicode.char_width(c) == 2 or is_wide_mark(c) }

// Unicode lists these marks as wide, but `char_width` gives the room that they take, which is none.
fn is_wide_mark(c: Char) -> Bool {
  c is '\u{302a}'..='\u{302d}' | '\u{3099}' | '\u{309a}' | '\u{16fe4}'
}
