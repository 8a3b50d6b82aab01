import ./deck
import ./helpers { complaint }
import ./tables

const data_columns: List<Text> = ["url", "ad", "placement", "headline", "headline 1", "small print"]

fn read_for(copy_text: Str, rows: Str) -> Layout {
  limits = tables.parse_placements("placement,headline,description,small print,wide\nfeed,9,9,9,1")
  parse("heading,value\n{rows}", data_columns, deck.parse(copy_text, data_columns, limits))
}

// These rows start at line 3, below a column for the ad's one headline.
fn read_rows(rows: Str) -> Layout {
  read_for("ad: a\nheadline: Go", "Title,\{headline 1}\n{rows}")
}

fn content_of(value: Str) -> Content { read_rows("Other,{value}").columns[1].content }

test "a layout is read like the other tables" {
  s = each(",", ";", "\t")
  text = "\u{feff}Value{s}Note{s}HEADING\r\n\r\n \{Headline 1} {s}x{s} Final URL \r\n"
  expect parse(text, [], Deck { notices: [], ads: [] }).columns
    == [Column { heading: "Final URL", content: :line(:headline, 1) }]
}

test "a value is text with slots, or blank, and its brackets are plain text" {
  expect content_of(each("", " ", "\u{200b}")) == :text([])
  expect content_of(`[[{URL}]] [sale]`)
    == :text([:piece(:words("[[")), :piece(:slot("url")), :piece(:words("]] [sale]"))])
  expect content_of(`{headline}`) == :text([:piece(:slot("headline"))])
}

test "the layout's own names win over the data's, in any case" {
  expect content_of(`{AD}{ Placement }`) == :text([:ad, :placement])
  expect content_of(`{Small Print}`) == :small_print
  expect content_of(`{DESCRIPTION 12}`) == :line(:description, 12)
  expect read_rows("").columns[0].content == :line(:headline, 1)
}

test "small print goes in the description just if it has no column" {
  expect read_rows(`Terms,{small print}`).small_print_place() == :own_column
  expect read_rows("Small print,").small_print_place() == :in_description
}

test "a heading can't be blank or repeated" {
  expect complaint(read_rows, ` ,{url}`) == "3: the heading is blank"
  expect complaint(read_rows, "A,\n\nTITLE,") == `5: there's already a column headed "TITLE"`
  expect complaint(read_rows, `{url},Link`) == "3: the heading contains a brace"
}

test "an unknown slot or a stray brace is refused" {
  slot = each("link", "", "description", "headline 0", "headline 02", "headline +2", "headline 2b")
  expect complaint(read_rows, "A,\{{slot}}") == "3: the data table has no column for \{{slot}}"
  expect complaint(read_rows, `A,{url`) == "3: a slot has no closing brace"
  expect complaint(read_rows, `A,url}`)
    == `3: there's a stray or full-width brace. Write a slot as {town}`
}

test "a copy slot is used once, and by itself" {
  slot = each(`{headline 2}`, `{description 1}`, `{small print}`)
  again = slot.upper_ascii()
  expect complaint(read_rows, "A,{slot}\nB,{again}") == "4: there's already a column for {again}"
  expect complaint(read_rows, "A,{each("{slot}!", "\{url}{slot}", "{slot}{slot}")}")
    == "3: {slot} can't share its value with anything"
}

test "other slots may be used again" {
  expect complaint(read_rows, "A,\{url}\nB,\{url}\nC,\{ad}\{ad}\nD,\nE,") == "accepted"
}

test "every line of every ad needs a column" {
  ads = "ad: a\nheadline: Go\nad: b\nheadline: Go\nheadline: Now\ndescription: Here"
  rows = ["H1,\{headline 1}", "H2,\{headline 2}", "D1,\{description 1}", "H3,\{headline 3}"]
  expect read_for(ads, rows.join("\n")).columns.size == 4

  (name, slot) = each(("a", `{headline 1}`), ("b", `{headline 2}`), ("b", `{description 1}`))
  expect read_for(ads, rows.filter(row => not row.contains(slot)).join("\n")) fails mistake
    and mistake == Mistake { line: 1, message: "the ad \"{name}\" needs a column for {slot}" }
}
