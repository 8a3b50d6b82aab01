// Compares the whole path, from the three input texts to the two outputs, with a plain model. The
// model works on strings, and calls none of the program's code.
import csv
import ./deck
import ./tables

// There are few phrases, so that headlines often repeat and small print is often shared.
table Phrase | source: Str {
  town       | `{town}`
  shouted    | "ELY"
  price      | `Just {price}`
  tagged     | `{product} [local]`
  offer      | "Free bed"
  both       | "Free [local]"
  short      | "Go"
  quoted     | `"A", b`
}

table Town | text: Str {
  short    | "Ely"
  wide     | "東京都"
  offer    | "Freeland"
}

table Price | cell: Str {
  given     | "£5"
  blank     | ""
  error     | "#N/A"
}

type Room = Int where 0 <= it <= 12

data Choice { is_headline: Bool, first: Phrase, fallbacks: [Phrase?; 3] }

data Job {
  opening: [Phrase; 3],
  others: [Choice?; 3],
  town: Town,
  price: Price,
  counts_double: Bool,
  headline_room: Room,
  description_room: Room,
  half_small_print_room: Room,
}

fn Job.fields(self) -> List<(Bool, List<Phrase>)> {
  var fields: List<(Bool, List<Phrase>)> = [(true, copy @opening[..])]
  for other in @others {
    choice = other else continue
    var phrases = choice.fallbacks.filter_map(phrase => phrase)
    phrases.insert(0, choice.first)
    fields.push((choice.is_headline, phrases))
  }

  fields
}

// Returns the upload table's rows below its header, and the proof sheet.
fn Job.run(self) -> (List<List<Text>>, Text) {
  var copy_text = "small print: local\ntext: \{town} only\n"
  copy_text.add("small print: free\nwhen: free\ntext: Over \{price}\nad: a\n")
  for (is_headline, phrases) in @fields() {
    copy_text.add(if is_headline { "headline: " } else { "description: " })
    copy_text.add(phrases.map(phrase => phrase.source).join("\nor: ") + "\n")
  }

  client = tables.parse_client_data("town,product,price\n{@town.text},Beds,{@price.cell}")
  rooms = "{@headline_room},{@description_room},{2 * @half_small_print_room}"
  wide = if @counts_double { 2 } else { 1 }
  limits =
    tables.parse_placements("placement,headline,description,small print,wide\np,{rooms},{wide}")

  expansion = all(deck.parse(copy_text, client.columns, limits), client.listings)
  var sheet = List<u8>()
  expansion.proof_sheet.write(piece => sheet.extend(piece))
  (copy csv.rows(expansion.upload.text, ',')[1..], sheet.utf8_lossy())
}

fn Job.model_length(self, text: Str) -> Int {
  text.replace("東京都", if @counts_double { "xxxxxx" } else { "xxx" }).char_count()
}

// Returns the ad's row, unless it's withheld, and how many wordings were passed over.
fn Job.model(self) -> (List<Text>?, Int) {
  var headlines = List<Text>(), descriptions = List<Text>(), notices = List<Text>(), skipped = 0
  for (is_headline, phrases) in @fields() {
    room = if is_headline { @headline_room } else { @description_room }
    var is_filled = false
    for phrase in phrases {
      text = phrase.source
        .replace(" [local]", "")
        .replace(`{town}`, @town.text)
        .replace(`{product}`, "Beds")
        .replace(`{price}`, "£5")

      var needed = copy notices
      if phrase.source.contains("[local]") { _ = needed.push_unique("{@town.text} only") }
      if text.contains("Free") { _ = needed.push_unique("Over £5") }

      is_filled = (@price == :given or not "{text}{needed}".contains("£5"))
        and @model_length(text) <= room
        and @model_length(needed.join(" ")) <= 2 * @half_small_print_room
        and not (is_headline and headlines.any(other => other.equals_no_case_ascii(text)))

      if is_filled {
        if is_headline { headlines.push(text) } else { descriptions.push(text) }
        notices = needed
        break
      }

      skipped += 1
    }

    if not is_filled { return (none, skipped) }
  }

  labels: List<Text> = ["a", "p", @town.text, "Beds"]
  (labels + headlines + descriptions + [notices.join(" ")], skipped)
}

test "both outputs agree with the model" (job: Job) {
  (rows, sheet) = job.run()
  (expected, skipped) = job.model()
  if expected is some(row) { expect rows == [row] } else { expect rows.is_empty() }
  expect sheet.count("\n    not \"") == skipped
  expect sheet.contains("WITHHELD") == (expected is none)
}
