// Compares the whole path, from the input texts to every byte of the two outputs, with a
// plain model. The model works on strings, and calls none of the program's code.
import ./brand
import ./deck
import ./tables

// There are few phrases, so that headlines often repeat and small print is often shared.
table Phrase | source: Str {
  town       | `{town}`
  shouted    | "ELY"
  price      | `Just {price}`
  tagged     | `{product} [local]`
  offer      | "Free bed"
  both       | "Free [local]"
  short      | "Go"
  quoted     | `"A", b`
  signed     | "GO | x"
}

table Town | text: Str {
  short    | "Ely"
  wide     | "東京都"
  offer    | "Freeland"
}

table Product | text: Str {
  beds        | "Beds"
  screens     | `9" TVs`
}

table Price | cell: Str | flaw: Str {
  given     | "£5"      | ""
  other     | "£120"    | ""
  blank     | ""        | "is blank"
  error     | "#N/A"    | "is a spreadsheet error"
}

table Reach | line: Str                  | placements: List<Int> {
  all       | ""                         | [0, 1, 2]
  one       | "placements: p1\n"         | [1]
  two       | "placements: P2, p0, p2\n" | [2, 0]
}

type Room = Int where 0 <= it <= 12

data Choice { is_headline: Bool, first: Phrase, fallbacks: [Phrase?; 3] }

// Every ad needs a headline, but it needn't be the first field.
data Script { before: Choice?, headline: [Phrase; 3], after: [Choice?; 3], reach: Reach }
data Stock { town: Town, product: Product, price: Price, follows_blank_row: Bool }
data Limits { counts_double: Bool, headline: Room, description: Room, half_small_print: Room }

// A description needs more room if it's to hold any small print.
fn Limits.description_room(self, options: Options) -> Int {
  if options.layout is none { @description } else { 3 * @description }
}

type Scripts = List<Script> where 1 <= it.size <= 3
type Stocks = List<Stock> where 1 <= it.size <= 3
data Campaign { scripts: Scripts, stocks: Stocks, limits: [Limits; 3] }

table Note | source: Str {
  blank    | ""
  label    | `{AD} [{placement}]`
  place    | `"{product}", {Town}`
  priced   | `Free over {price}`
}

type PlacementNumber = Int where 0 <= it <= 2
data DrawnLayout { notes: [Note; 2], has_small_print: Bool, is_reversed: Bool }
data Options { only: PlacementNumber? = none, layout: DrawnLayout? = none, name: Name? = none }

// For --brand.
table Name | text: Str {
  short    | "X"
  town     | "eLy"
  offer    | "Free"
  wide     | "東京都"
}

// Each column's heading and value. There's one for as many lines as any drawn ad has.
fn DrawnLayout.rows(self) -> List<(Text, Text)> {
  var rows: List<(Text, Text)> = [("Note 1", @notes[0].source), ("Note 2", @notes[1].source)]
  for number in 1..=5 {
    rows.push(("H{number}", "\{Headline {number}}"))
    rows.push(("D{number}", "\{Description {number}}"))
  }

  if @has_small_print { rows.push(("Terms", `{Small print}`)) }
  if @is_reversed { rows.reverse() }
  rows
}

data ModelField { title: Text, phrases: List<Phrase> }

fn Choice.field(self) -> ModelField {
  var phrases = @fallbacks.filter_map(phrase => phrase)
  phrases.insert(0, @first)
  ModelField { title: if @is_headline { "Headline" } else { "Description" }, phrases }
}

fn Script.fields(self) -> List<ModelField> {
  var fields: List<ModelField> = [ModelField { title: "Headline", phrases: copy @headline[..] }]
  if @before is some(choice) { fields.insert(0, choice.field()) }
  fields + @after.filter_map(choice => choice?.field())
}

fn quoted(cell: Str) -> Text { `"` + cell.replace(`"`, `""`) + `"` }

// Returns the upload table, the proof sheet and the number of ads with the brand.
fn Campaign.run(self, options: Options = Options {}) -> (Text, Text, Int) {
  var copy_text = "small print: local\ntext: \{town} only\n"
  copy_text.add("small print: free\nwhen: free\ntext: Over \{price}\n")
  for at, script in @scripts {
    copy_text.add("ad: a{at}\n{script.reach.line}")
    for field in script.fields() {
      copy_text.add("{field.title}: {field.phrases.map(phrase => phrase.source).join("\nor: ")}\n")
    }
  }

  var data_text = "town,product,price\n"
  for stock in @stocks {
    if stock.follows_blank_row { data_text.add(",,\n") }
    data_text.add("{stock.town.text},{quoted(stock.product.text)},{stock.price.cell}\n")
  }

  var limits_text = "placement,headline,description,small print,wide\n"
  for at, limits in @limits {
    rooms = "{limits.headline},{limits.description_room(options)},{2 * limits.half_small_print}"
    limits_text.add("p{at},{rooms},{if limits.counts_double { 2 } else { 1 }}\n")
  }

  client = tables.parse_client_data(data_text)
  placements = tables.parse_placements(limits_text)
  var copy_deck = deck.parse(copy_text, client.columns, placements)
  if options.only is some(at) { copy_deck.keep_only(placements[at]) }
  columns = if options.layout is some(drawn) {
    rows = drawn.rows().map(((heading, value)) => "\n{heading},{quoted(value)}")
    layout.parse("heading,value{rows.join("")}", client.columns, copy_deck)
  } else {
    layout.standard(copy_deck)
  }

  expansion =
    all(copy_deck, client.listings, columns, options.name.map(name => brand.read(name.text)))
  (expansion.upload.text, expansion.proof_sheet.written().utf8_lossy(), expansion.branded_ads)
}

fn Limits.length(self, text: Str) -> Int {
  text.replace("東京都", if @counts_double { "xxxxxx" } else { "xxx" }).char_count()
}

// `notes` are the lines that the proof sheet would have below the ad's heading.
data ModelAd {
  options: Options,
  descriptions: List<Phrase>,  // The wordings of Description 1, if there is one.
  cells: Map<Text, Text> = Map(),
  notices: List<Text> = [],
  notes: Text = "",
  has_fallback: Bool = false,
  is_withheld: Bool = false,
  has_brand: Bool = false,
}

data Rejection { shown: Text, reason: Text }

// Returns the phrase's text and all the small print that the ad would then have.
fn ModelAd.attempt(
  self,
  phrase: Phrase,
  title: Str,
  stock: Stock,
  limits: Limits,
) -> (Text, List<Text>) {
  source = phrase.source.replace(" [local]", "")
  text = source
    .replace(`{town}`, stock.town.text)
    .replace(`{product}`, stock.product.text)
    .replace(`{price}`, stock.price.cell)

  if not stock.price.flaw.is_empty() {
    reason = "\{price} {stock.price.flaw}"
    if phrase == :price { fail Rejection { shown: source, reason } }
    if text.contains("Free") {
      fail Rejection { shown: source, reason: "in its small print [free], {reason}" }
    }
  }

  var needed = copy @notices
  if phrase.source.contains("[local]") { _ = needed.push_unique("{stock.town.text} only") }
  if text.contains("Free") { _ = needed.push_unique("Over {stock.price.cell}") }

  room = if title == "Headline" { limits.headline } else { limits.description_room(@options) }
  repeats =
    @cells.any((label, other) => label.starts_with(title) and other.equals_no_case_ascii(text))
  (small_print, small_room) = (limits.length(needed.join(" ")), 2 * limits.half_small_print)
  reason: Text = if limits.length(text) > room {
    "its length is {limits.length(text)}, and the limit is {room}"
  } else if title == "Headline" and repeats {
    "it repeats an earlier headline"
  } else if small_print > small_room {
    "the small print would come to {small_print}, and the limit is {small_room}"
  } else if @why_not_carried(text, title, needed, stock, limits) is some(why) {
    "Description 1 couldn't carry the small print: {why}"
  } else {
    return (text, needed)
  }

  fail Rejection { shown: text, reason }
}

fn Options.is_small_print_inside(self) -> Bool {
  @layout is some(drawn) and not drawn.has_small_print
}

fn followed_by(text: Str, notices: [Text]) -> Text {
  text + notices.map(notice => " {notice}").join("")
}

fn ModelAd.why_not_carried(
  self,
  text: Str,
  title: Str,
  needed: [Text],
  stock: Stock,
  limits: Limits,
) -> Text? {
  chosen = @cells.get("Description 1")
  is_first_description = title == "Description" and chosen is none
  if not @options.is_small_print_inside() { return none }
  if not is_first_description and needed == @notices { return none }
  if @descriptions.is_empty() { return "the ad has no description" }

  if is_first_description or chosen is not none {
    length = limits.length(followed_by(chosen else text, needed))
    room = limits.description_room(@options)
    if length <= room { return none }
    return "together they'd come to {length}, and the limit is {room}"
  }

  // It's still to come, so try it as if it came next.
  later = ModelAd { ..self, notices: needed }
  for phrase in @descriptions {
    _ = later.attempt(phrase, "Description", stock, limits) catch _ { continue }
    return none
  }

  "none of its wordings would fit"
}

fn model_ad(script: Script, stock: Stock, limits: Limits, options: Options) -> ModelAd {
  first = script.fields().first_where(field => field.title == "Description")?.phrases else []
  var ad = ModelAd { options, descriptions: first }
  for heading, value in Map.of_pairs(options.layout?.rows() else []) {
    if value.contains(`{price}`) and not stock.price.flaw.is_empty() {
      ad.notes.add("  {heading} can't be filled: \{price} {stock.price.flaw}\n")
      ad.is_withheld = true
    }
  }

  if ad.is_withheld { return ad }
  ad.choose(script, stock, limits)
  if options.is_small_print_inside() and ad.cells.get("Description 1") is some(text) {
    whole = followed_by(text, ad.notices)
    ad.notes = ad.notes.replace("  Description 1: {text}\n", "  Description 1: {whole}\n")
    ad.cells["Description 1"] = whole
  }

  if not ad.is_withheld and options.name is some(name) { ad.add_brand(name.text, stock, limits) }
  ad
}

fn ModelAd.add_brand(edit self, name: Str, stock: Stock, limits: Limits) {
  text = @cells.get("Headline 1") else panic("every ad has a headline")
  whole = "{text} | {name}"
  if limits.length(whole) > limits.headline { return }
  if text.lower_ascii().contains(name.lower_ascii()) { return }
  if whole.contains("Free") and not @notices.has("Over {stock.price.cell}") { return }
  if @cells.any((label, other) => label.starts_with("H") and other.equals_no_case_ascii(whole)) {
    return
  }

  @notes = @notes.replace("  Headline 1: {text}\n", "  Headline 1: {whole}\n")
  @cells["Headline 1"] = whole
  @has_brand = true
}

fn ModelAd.choose(edit self, script: Script, stock: Stock, limits: Limits) {
  for field in script.fields() {
    label = "{field.title} {@cells.count((other, _) => other.starts_with(field.title)) + 1}"
    var rejections = ""
    for phrase in field.phrases {
      (text, notices) = @attempt(phrase, field.title, stock, limits) catch rejection {
        rejections.add("    not \"{rejection.shown}\": {rejection.reason}\n")
        @has_fallback = true
        continue
      }

      @cells[label] = text
      @notices = notices
      break
    }

    text = @cells.get(label) else {
      @notes.add("  {label} has no wording that fits\n{rejections}")
      @is_withheld = true
      return
    }

    @notes.add("  {label}: {text}\n{rejections}")
  }

  if not @notices.is_empty() { @notes.add("  Small print: {@notices.join(" ")}\n") }
}

fn ModelAd.laid_out(self, value: Str, labels: [Text], stock: Stock) -> Text {
  if value == `{Small print}` { return @notices.join(" ") }
  if value.starts_with(`{Headline`) or value.starts_with(`{Description`) {
    return @cells.get(value[1..value.size - 1]) else ""
  }

  value
    .replace(`{AD}`, labels[0])
    .replace(`{placement}`, labels[1])
    .replace(`{Town}`, stock.town.text)
    .replace(`{product}`, stock.product.text)
    .replace(`{price}`, stock.price.cell)
}

fn Campaign.model_header(self) -> List<Text> {
  var header: List<Text> = ["Ad", "Placement", "Town", "Product"]
  for title in ["Headline", "Description"] {
    for script in @scripts {
      for number in 1..=script.fields().count(field => field.title == title) {
        _ = header.push_unique("{title} {number}")
      }
    }
  }

  header.push("Small print")
  header
}

fn Campaign.model(self, options: Options = Options {}) -> (Text, Text, Int) {
  header = options.layout?.rows().map(row => row.0) else @model_header()
  var rows: List<List<Text>> = [header], withheld = List<Text>(), fallbacks = List<Text>()
  var branded = 0
  for number, script in @scripts {
    var line = 1
    for stock in @stocks {
      line += if stock.follows_blank_row { 2 } else { 1 }
      for at in script.reach.placements {
        if options.only is some(wanted) and at != wanted { continue }
        ad = model_ad(script, stock, @limits[at], options)
        labels: List<Text> = ["a{number}", "p{at}", stock.town.text, stock.product.text]
        entry = "\n{labels.join(" / ")} (data line {line})\n{ad.notes}"
        if ad.is_withheld {
          withheld.push(entry)
          continue
        }

        if ad.has_brand { branded += 1 }
        if ad.has_fallback { fallbacks.push(entry) }
        if options.layout is some(drawn) {
          rows.push(drawn.rows().map(row => ad.laid_out(row.1, labels, stock)))
          continue
        }

        cells = header[4..header.size - 1].map(label => "{ad.cells.get(label) else ""}")
        rows.push(labels + cells + [ad.notices.join(" ")])
      }
    }
  }

  var sheet = "{ads(rows.size - 1)} exported, {fallbacks.size} with fallbacks. "
  sheet.add("{ads(withheld.size)} withheld.\n")
  if not withheld.is_empty() { sheet.add("\nWITHHELD\n{withheld.join("")}") }
  if not fallbacks.is_empty() { sheet.add("\nEXPORTED WITH FALLBACKS\n{fallbacks.join("")}") }
  (rows.map(row => row.map(quoted).join(",") + "\r\n").join(""), sheet, branded)
}

fn ads(count: Int) -> Text {
  if count == 1 { "1 ad" } else { "{count} ads" }
}

test "both outputs agree with the model" (campaign: Campaign) {
  expect campaign.run() == campaign.model()
}

// Drawn limits are mostly tight, so this gives one placement room for most ads to be complete.
test "both outputs agree with the model where there's room" (drawn: Campaign) {
  var campaign = drawn
  roomy = Limits { ..drawn.limits[0], headline: 12, description: 12, half_small_print: 12 }
  campaign.limits[0] = roomy
  expect campaign.run() == campaign.model()
}

test "both outputs agree with the model, whatever the options" (
  campaign: Campaign,
  options: Options,
) {
  expect campaign.run(options) == campaign.model(options)
}

// Only the description's drawn limit is tight here, so that it's what decides.
test "both outputs agree with the model where the description holds the small print" (
  drawn: Campaign,
) {
  var campaign = drawn
  for edit limits in campaign.limits {
    limits = Limits { ..limits, headline: 12, half_small_print: 12 }
  }

  inside = DrawnLayout { notes: [:label, :place], has_small_print: false, is_reversed: false }
  expect campaign.run(Options { layout: inside }) == campaign.model(Options { layout: inside })
}

// Only the headline's limit is tight here, and it's at least 6, which "Go | X" needs.
test "both outputs agree with the model where there's room for a brand" (
  drawn: Campaign,
  name: Name,
) {
  var campaign = drawn
  for edit limits in campaign.limits {
    headline = 6 + limits.headline / 2
    limits = Limits { ..limits, headline, description: 12, half_small_print: 12 }
  }

  expect campaign.run(Options { name }) == campaign.model(Options { name })
}
