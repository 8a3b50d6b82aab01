// Compares the whole path, from the three input texts to every byte of the two outputs, with a
// plain model. The model works on strings, and calls none of the program's code.
import ./deck
import ./tables

// There are few phrases, so that headlines often repeat and small print is often shared.
table Phrase | source: Str {
  town       | `{town}`
  shouted    | "ELY"
  price      | `Just {price}`
  tagged     | `{product} [local]`
  offer      | "Free bed"
  both       | "Free [local]"
  short      | "Go"
  quoted     | `"A", b`
}

table Town | text: Str {
  short    | "Ely"
  wide     | "東京都"
  offer    | "Freeland"
}

table Product | text: Str {
  beds        | "Beds"
  screens     | `9" TVs`
}

table Price | cell: Str | flaw: Str {
  given     | "£5"      | ""
  other     | "£120"    | ""
  blank     | ""        | "is blank"
  error     | "#N/A"    | "is a spreadsheet error"
}

table Reach | line: Str                  | placements: List<Int> {
  all       | ""                         | [0, 1, 2]
  one       | "placements: p1\n"         | [1]
  two       | "placements: P2, p0, p2\n" | [2, 0]
}

type Room = Int where 0 <= it <= 12

data Choice { is_headline: Bool, first: Phrase, fallbacks: [Phrase?; 3] }

// Every ad needs a headline, but it needn't be the first field.
data Script { before: Choice?, headline: [Phrase; 3], after: [Choice?; 3], reach: Reach }
data Stock { town: Town, product: Product, price: Price, follows_blank_row: Bool }
data Limits { counts_double: Bool, headline: Room, description: Room, half_small_print: Room }

type Scripts = List<Script> where 1 <= it.size <= 3
type Stocks = List<Stock> where 1 <= it.size <= 3
data Campaign { scripts: Scripts, stocks: Stocks, limits: [Limits; 3] }

data ModelField { title: Text, phrases: List<Phrase> }

fn Choice.field(self) -> ModelField {
  var phrases = @fallbacks.filter_map(phrase => phrase)
  phrases.insert(0, @first)
  ModelField { title: if @is_headline { "Headline" } else { "Description" }, phrases }
}

fn Script.fields(self) -> List<ModelField> {
  var fields: List<ModelField> = [ModelField { title: "Headline", phrases: copy @headline[..] }]
  if @before is some(choice) { fields.insert(0, choice.field()) }
  fields + @after.filter_map(choice => choice?.field())
}

fn quoted(cell: Str) -> Text { `"` + cell.replace(`"`, `""`) + `"` }

// Returns the upload table and the proof sheet.
fn Campaign.run(self) -> (Text, Text) {
  var copy_text = "small print: local\ntext: \{town} only\n"
  copy_text.add("small print: free\nwhen: free\ntext: Over \{price}\n")
  for at, script in @scripts {
    copy_text.add("ad: a{at}\n{script.reach.line}")
    for field in script.fields() {
      copy_text.add("{field.title}: {field.phrases.map(phrase => phrase.source).join("\nor: ")}\n")
    }
  }

  var data_text = "town,product,price\n"
  for stock in @stocks {
    if stock.follows_blank_row { data_text.add(",,\n") }
    data_text.add("{stock.town.text},{quoted(stock.product.text)},{stock.price.cell}\n")
  }

  var limits_text = "placement,headline,description,small print,wide\n"
  for at, limits in @limits {
    rooms = "{limits.headline},{limits.description},{2 * limits.half_small_print}"
    limits_text.add("p{at},{rooms},{if limits.counts_double { 2 } else { 1 }}\n")
  }

  client = tables.parse_client_data(data_text)
  placements = tables.parse_placements(limits_text)
  copy_deck = deck.parse(copy_text, client.columns, placements)
  expansion = all(copy_deck, client.listings, layout.standard(copy_deck))
  (expansion.upload.text, expansion.proof_sheet.written().utf8_lossy())
}

fn Limits.length(self, text: Str) -> Int {
  text.replace("東京都", if @counts_double { "xxxxxx" } else { "xxx" }).char_count()
}

// `notes` are the lines that the proof sheet would have below the ad's heading.
data ModelAd {
  cells: Map<Text, Text> = Map(),
  notices: List<Text> = [],
  notes: Text = "",
  has_fallback: Bool = false,
  is_withheld: Bool = false,
}

data Rejection { shown: Text, reason: Text }

// Returns the phrase's text and all the small print that the ad would then have.
fn ModelAd.attempt(
  self,
  phrase: Phrase,
  title: Str,
  stock: Stock,
  limits: Limits,
) -> (Text, List<Text>) {
  source = phrase.source.replace(" [local]", "")
  text = source
    .replace(`{town}`, stock.town.text)
    .replace(`{product}`, stock.product.text)
    .replace(`{price}`, stock.price.cell)

  if not stock.price.flaw.is_empty() {
    reason = "\{price} {stock.price.flaw}"
    if phrase == :price { fail Rejection { shown: source, reason } }
    if text.contains("Free") {
      fail Rejection { shown: source, reason: "in its small print [free], {reason}" }
    }
  }

  var needed = copy @notices
  if phrase.source.contains("[local]") { _ = needed.push_unique("{stock.town.text} only") }
  if text.contains("Free") { _ = needed.push_unique("Over {stock.price.cell}") }

  room = if title == "Headline" { limits.headline } else { limits.description }
  repeats =
    @cells.any((label, other) => label.starts_with(title) and other.equals_no_case_ascii(text))
  (small_print, small_room) = (limits.length(needed.join(" ")), 2 * limits.half_small_print)
  reason: Text = if limits.length(text) > room {
    "its length is {limits.length(text)}, and the limit is {room}"
  } else if title == "Headline" and repeats {
    "it repeats an earlier headline"
  } else if small_print > small_room {
    "the small print would come to {small_print}, and the limit is {small_room}"
  } else {
    return (text, needed)
  }

  fail Rejection { shown: text, reason }
}

fn model_ad(script: Script, stock: Stock, limits: Limits) -> ModelAd {
  var ad = ModelAd {}
  for field in script.fields() {
    label = "{field.title} {ad.cells.count((other, _) => other.starts_with(field.title)) + 1}"
    var rejections = ""
    for phrase in field.phrases {
      (text, notices) = ad.attempt(phrase, field.title, stock, limits) catch rejection {
        rejections.add("    not \"{rejection.shown}\": {rejection.reason}\n")
        ad.has_fallback = true
        continue
      }

      ad.cells[label] = text
      ad.notices = notices
      break
    }

    text = ad.cells.get(label) else {
      ad.notes.add("  {label} has no wording that fits\n{rejections}")
      ad.is_withheld = true
      return ad
    }

    ad.notes.add("  {label}: {text}\n{rejections}")
  }

  if not ad.notices.is_empty() { ad.notes.add("  Small print: {ad.notices.join(" ")}\n") }
  ad
}

fn Campaign.model_header(self) -> List<Text> {
  var header: List<Text> = ["Ad", "Placement", "Town", "Product"]
  for title in ["Headline", "Description"] {
    for script in @scripts {
      for number in 1..=script.fields().count(field => field.title == title) {
        _ = header.push_unique("{title} {number}")
      }
    }
  }

  header.push("Small print")
  header
}

fn Campaign.model(self) -> (Text, Text) {
  header = @model_header()
  var rows: List<List<Text>> = [header], withheld = List<Text>(), fallbacks = List<Text>()
  for number, script in @scripts {
    var line = 1
    for stock in @stocks {
      line += if stock.follows_blank_row { 2 } else { 1 }
      for at in script.reach.placements {
        ad = model_ad(script, stock, @limits[at])
        labels: List<Text> = ["a{number}", "p{at}", stock.town.text, stock.product.text]
        entry = "\n{labels.join(" / ")} (data line {line})\n{ad.notes}"
        if ad.is_withheld {
          withheld.push(entry)
          continue
        }

        if ad.has_fallback { fallbacks.push(entry) }
        cells = header[4..header.size - 1].map(label => "{ad.cells.get(label) else ""}")
        rows.push(labels + cells + [ad.notices.join(" ")])
      }
    }
  }

  var sheet = "{ads(rows.size - 1)} exported, {fallbacks.size} with fallbacks. "
  sheet.add("{ads(withheld.size)} withheld.\n")
  if not withheld.is_empty() { sheet.add("\nWITHHELD\n{withheld.join("")}") }
  if not fallbacks.is_empty() { sheet.add("\nEXPORTED WITH FALLBACKS\n{fallbacks.join("")}") }
  (rows.map(row => row.map(quoted).join(",") + "\r\n").join(""), sheet)
}

fn ads(count: Int) -> Text {
  if count == 1 { "1 ad" } else { "{count} ads" }
}

test "both outputs agree with the model" (campaign: Campaign) {
  expect campaign.run() == campaign.model()
}

// Drawn limits are mostly tight, so this gives one placement room for most ads to be complete.
test "both outputs agree with the model where there's room" (drawn: Campaign) {
  var campaign = drawn
  roomy = Limits { ..drawn.limits[0], headline: 12, description: 12, half_small_print: 12 }
  campaign.limits[0] = roomy
  expect campaign.run() == campaign.model()
}
