// Where an ad will run, and how much room it has there.
import unicode

pub type FieldKind = headline | description

pub type Limit = Int where it >= 0
pub type WideCount = Int where 1 <= it <= 2

pub data Placement {
  name: Text,
  wide: WideCount,  // What one wide character counts as.
  headline: Limit,
  description: Limit,
  small_print: Limit,  // For all of an ad's small print together.
}

pub fn Placement.limit(self, kind: FieldKind) -> Limit {
  match kind {
    :headline => @headline
    :description => @description
  }
}

// This counts code points, even those that take no room on screen, such as a combining accent.
// Counting less could pass a text that the platform then rejects.
pub fn Placement.length(self, text: Str) -> Int {
  claim result == text.char_list().sum(c => if unicode.char_width(c) == 2 { Int(@wide) } else { 1 })

  chars = text.char_list()
  chars.size + if @wide == 2 { chars.count(is_wide) } else { 0 }
}

fn is_wide(c: Char) -> Bool { unicode.char_width(c) == 2 }
