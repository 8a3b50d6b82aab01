// The text of an ad's lines, as both outputs give it. Headline 1 may end with the brand, and
// Description 1 with the small print.
import ./ad { Ad, Line, first_description }
import ./placement

// What's exported for the line, where `number` counts the ad's lines of that kind from 1.
pub spec fn exported(ad: Ad, line: Line, number: Int) -> [u8] {
  if line.kind == :headline and number == 1 and ad.branded is some(branded) {
    branded.text.bytes
  } else if ad.small_print_place == :in_description
      and line.kind == :description
      and number == 1
      and not ad.small_print.is_empty() {
    line.wording.text.bytes + " ".bytes + ad.small_print.map(text => text.bytes).join(" ")
  } else {
    line.wording.text.bytes
  }
}

// The number of the line at this position, such as 2 for Headline 2.
pub spec fn line_number(ad: Ad, at: Int) -> Int {
  line = ad.lines.get(at) else return 0
  ad.lines[..at].count(other => other.kind == line.kind) + 1
}

// `at` is the line's position among all of the ad's lines.
pub fn exported_text(ad: Ad, at: Int) -> Text {
  require 0 <= at < ad.lines.size
  claim result.bytes == exported(ad, ad.lines[at], line_number(ad, at))
  claim ad.placement.counted(result) <= ad.placement.limit(ad.lines[at].kind)

  line = ad.lines[at]
  if ad.lines[..at].any(earlier => earlier.kind == line.kind) { return line.wording.text }
  if line.kind == :headline { return ad.branded?.text else line.wording.text }
  if ad.small_print_place == :own_column or ad.small_print.is_empty() { return line.wording.text }

  small_print = ad.small_print.join(" ")
  text = "{line.wording.text} {small_print}"
  proof placement.joined_text_is_counted(ad.placement, ad.small_print, small_print)
  prove text.char_list() == line.wording.text.char_list() + [' '] + small_print.char_list()
  prove ad.placement.counted(text)
    == ad.placement.counted_joined([line.wording.text] + ad.small_print)
  prove first_description(ad.lines) == line
  text
}
