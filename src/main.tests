// These tests run the real main on a simulated machine.
import csv
import file_details
import unicode
import server/scenarios { CommandResult, check_concurrent, read_file, run_command, write_file }

const command = "copy.txt --data data.csv --limits limits.csv --out out"

const copy_text = """
  small print: price
  text: \{town} only.

  ad: spring
  headline: \{product} in \{town}
  or: \{product}
  headline: From \{price} [price]
  or: \{product}
  or: Visit us

  ad: brand
  placements: search
  description: Made to "last", since 1920.
  headline: Alder's
  """

const data_text = "town,product,price\nEly,Sofas,£299\nPeterborough,Beds,\n"

const limits_rows = "search,15,30,20,2\nbanner,10,0,0,1"

const expected_upload = """
  "Ad","Placement","Town","Product","Headline 1","Headline 2","Description 1","Small print"\r
  "spring","search","Ely","Sofas","Sofas in Ely","From £299","","Ely only."\r
  "spring","banner","Ely","Sofas","Sofas","Visit us","",""\r
  "spring","search","Peterborough","Beds","Beds","Visit us","",""\r
  "spring","banner","Peterborough","Beds","Beds","Visit us","",""\r
  "brand","search","Ely","Sofas","Alder's","","Made to ""last"", since 1920.",""\r
  "brand","search","Peterborough","Beds","Alder's","","Made to ""last"", since 1920.",""\r

  """

const terms = "small print: terms\ntext: Terms apply."
const sale = "small print: sale\ntext: Ends \{ends}.\nwhen: half price"
const just_product = "ad: spring\nheadline: \{product}"
const sofas = "town,product\nEly,Sofas"
const one_ad = "1 ad exported, 0 with fallbacks. 0 ads withheld."

// A row of the limits, for a placement that has this much room for small print.
fn banner(room: Int) -> Text { "banner,30,45,{room},1" }

// Starts a machine that has the three inputs above, for `command` to read.
fn with_inputs(scene: fn()) {
  scenarios.run(main, autostart: false, () => {
    write_file("copy.txt", copy_text)
    write_file("data.csv", data_text)
    write_limits(limits_rows)
    scene()
  })
}

fn write_limits(rows: Str) {
  write_file("limits.csv", "placement,headline,description,small print,wide\n{rows}")
}

fn write_layout(rows: Str) { write_file("layout.csv", "heading,value\n{rows}\n") }

// Replaces all three inputs, and runs the program on them.
fn run_campaign(
  copy_lines: Str,
  data_lines: Str = sofas,
  limits: Str = banner(room: 0),
  options: Str = "",
  out: Str = "out",
) -> CommandResult {
  write_file("copy.txt", copy_lines)
  write_file("data.csv", data_lines)
  write_limits(limits)
  run_command("copy.txt --data data.csv --limits limits.csv --out {out} {options}")
}

fn refused(message: Str) -> CommandResult {
  CommandResult { exit_code: 2, stderr: "adcopy: {message}\n" }
}

fn warning(line: Int, phrase: Str) -> Text {
  "adcopy: copy.txt:{line}: warning: nothing matches when: {phrase}\n"
}

fn outputs(folder: Str = "out") -> (Text?, Text?) {
  (read_file("{folder}/upload.csv"), read_file("{folder}/proof.txt"))
}

// The exported rows, from the first headline on, with a | between cells.
fn exported() -> List<Text> {
  upload = read_file("out/upload.csv") else panic("nothing was exported")
  csv.rows(upload, ',')[1..].map(row => row[4..].join("|"))
}

fn expect_in_proof(text: Str) {
  expect read_file("out/proof.txt") is some(sheet) and sheet.contains(text)
}

test "every ad is made for every listing and placement" with scenarios {
  with_inputs(() => {
    summary = "6 ads exported, 3 with fallbacks. 0 ads withheld.\n"
    expect run_command(command) == CommandResult { stdout: summary }
    expect read_file("out/proof.txt") is some(sheet) and sheet.starts_with(summary)
    expect read_file("out/upload.csv") == expected_upload
  })
}

test "an ad that can't be made is withheld, and the rest are exported" with scenarios {
  with_inputs(() => {
    write_file("data.csv", "{data_text}Ely,Chests of drawers,£99\n")
    summary = "7 ads exported, 3 with fallbacks. 2 ads withheld.\n"
    expect run_command(command) == CommandResult { exit_code: 1, stdout: summary }
    row =
      `"brand","search","Ely","Chests of drawers","Alder's","","Made to ""last"", since 1920.",""`
    expect read_file("out/upload.csv") == "{expected_upload}{row}\r\n"
  })
}

test "bad input is reported with its place, and nothing is written" with scenarios {
  with_inputs(() => {
    write_file("copy.txt", "ad: a\nheadline: In \{twon}")
    expect run_command(command) == refused(`copy.txt:2: the data table has no column for {twon}`)
    write_file("limits.csv", "placement\nsearch")
    expect run_command(command) == refused(`limits.csv:1: there's no column named "headline"`)
    write_file("data.csv", [0xa3])
    expect run_command(command) == refused("data.csv: it isn't UTF-8 text")
    expect run_command("copy.txt --data x --limits limits.csv --out out")
      == refused("x: no such file or folder")
    expect outputs() == (none, none)
  })
}

test "an input is never overwritten" with scenarios {
  path = each("out/upload.csv", "out/proof.txt")
  with_inputs(() => {
    write_file(path, data_text)
    expect run_command("copy.txt --data {path} --limits limits.csv --out ./out")
      == refused("{path} would be overwritten. Choose another --out")
    expect read_file(path) == data_text
  })
}

const other_command = "other.txt --data data.csv --limits limits.csv --out out"
const other_copy = "ad: other\nheadline: Sale"

test "two runs into one folder act as if one came after the other" with scenarios {
  with_inputs(() => {
    write_file("other.txt", other_copy)
    check_concurrent(command, other_command)
  })
}

test "whatever fails, an upload table is whole and is beside its own proof sheet" with scenarios {
  with_inputs(() => {
    write_file("other.txt", other_copy)
    expect run_command(command).exit_code == 0
    after = outputs()
    expect run_command(other_command).exit_code == 0
    before = outputs()

    var exit_code = 0
    simulate(() => { exit_code = run_command(command).exit_code })

    now = outputs()
    if exit_code == 0 {
      expect now == after
    } else {
      expect now.0 is none or now == before or now == after
    }
  })
}

const price_copy = "ad: a\nheadline: \{product} from \{price} in \{town}\nor: From \{price}"

fn priced(price: Str) -> Text { "town,product,price\nEly,Sofas,{price}" }

test "outputs that are links are refused, and nothing is written" with scenarios {
  with_inputs(() => {
    expect run_campaign(price_copy, priced("£199"), limits_rows, out: "ads/live").exit_code == 0
    before = outputs("ads/live")
    file_details.make_symlink("live/upload.csv", "ads/upload.csv")
    file_details.make_symlink("live/proof.txt", "ads/proof.txt")

    result = run_campaign(price_copy, priced("£299"), limits_rows, out: "ads")
    expect outputs("ads/live") == before
    expect result == CommandResult {
      exit_code: 3,
      stderr: "adcopy: ads/upload.csv is a link. Remove it, or choose another --out\n",
    }
  })
}

// What may stand at an output's name in ads, when ads/live has an earlier run's files.
type Occupant = nothing | file | hard_link | link | crossed_link | sibling_link | dangling_link

fn Occupant.place(self, name: Str, other_name: Str) {
  match self {
    :nothing => {}
    :file => io.copy_file("ads/live/{name}", "ads/{name}")
    :hard_link => file_details.make_hard_link("ads/live/{name}", "ads/{name}")
    :link => make_link(name, "live/{name}")
    :crossed_link => make_link(name, "live/{other_name}")
    :sibling_link => make_link(name, other_name)
    :dangling_link => make_link(name, "live/gone")
  }
}

fn make_link(name: Str, target: Str) {
  file_details.make_symlink_below(io.Folder.open_to_edit("ads"), name, target)
}

test "with any links, each folder has both of a run's files or is left as it was" with scenarios {
  (table, sheet) = (each(Occupant.all), each(Occupant.all))
  with_inputs(() => {
    expect run_campaign(price_copy, priced("£299"), limits_rows, out: "fresh").exit_code == 0
    expect run_campaign(price_copy, priced("£199"), limits_rows, out: "ads/live").exit_code == 0
    table.place("upload.csv", "proof.txt")
    sheet.place("proof.txt", "upload.csv")
    (before, live) = (outputs("ads"), outputs("ads/live"))

    exit_code = run_campaign(price_copy, priced("£299"), limits_rows, out: "ads").exit_code
    expect outputs("ads/live") == live or outputs("ads/live") == outputs("fresh")
    expect outputs("ads") == if exit_code == 0 { outputs("fresh") } else { before }
    if [table, sheet].all(it => it is :nothing | :file | :hard_link) { expect exit_code == 0 }
  })
}

test "--out may itself be a link to a folder" with scenarios {
  with_inputs(() => {
    expect run_campaign(price_copy, priced("£299"), limits_rows, out: "fresh").exit_code == 0
    expect run_campaign(price_copy, priced("£199"), limits_rows, out: "live").exit_code == 0
    file_details.make_symlink("live", "ads")
    expect run_campaign(price_copy, priced("£299"), limits_rows, out: "ads").exit_code == 0
    expect outputs("live") == outputs("fresh")
  })
}

fn run_offers(phrases: [Str], offers: [Str], room: Int = 0) -> CommandResult {
  triggers = phrases.map(phrase => "when: {phrase}\n").join("")
  run_campaign(
    "{terms}\n{triggers}ad: a\nheadline: \{offer}\nor: Visit us",
    "town,product,offer\n" + offers.map(offer => "Ely,Sofas,{offer}\n").join(""),
    banner(room),
  )
}

// Each offer goes out as it was typed, with its small print. With no room for that, it gives way.
fn expect_small_print(phrases: [Str], offers: [Str]) {
  expect run_offers(phrases, offers, room: 12).exit_code == 0
  expect exported() == offers.map(offer => "{offer}|Terms apply.")

  summary = "{offers.size} ads exported, {offers.size} with fallbacks. 0 ads withheld.\n"
  expect run_offers(phrases, offers) == CommandResult { stdout: summary }
  expect exported().all(row => row == "Visit us|")
}

// No offer needs room for small print, and each phrase is warned of.
fn expect_none_found(phrases: [Str], offers: [Str]) {
  var stderr = ""
  for at, phrase in phrases { stderr.add(warning(at + 3, phrase)) }
  stdout = "{offers.size.with_commas()} ads exported, 0 with fallbacks. 0 ads withheld.\n"
  expect run_offers(phrases, offers) == CommandResult { stdout, stderr }
}

test "an offer keeps its small print however it's spaced or hyphenated" with scenarios {
  with_inputs(() => {
    expect_small_print(["0% APR"], ["0%APR", "0 % APR", "0%-APR", "£299 0% APR", "£299 0%APR"])
    expect_small_print(
      ["half price", "cash back", "don't pay", "1-2 days", "-20%"],
      [
        "Half-price sofas",
        "Half – price",
        "Cashback",
        "Don’t pay till May",
        "In 1–2 days",
        "Now –20%",
      ],
    )
  })
}

test "an offer keeps its small print after a bullet, a footnote or a unit" with scenarios {
  with_inputs(() => {
    expect_small_print(
      ["0% APR", "50%OFF", "2980万円", "½ price"],
      ["①0% APR", "①50%OFF ②送料無料", "Sofas¹0% APR", "70㎡2980万円", "①½ price"],
    )
  })
}

test "an offer keeps its small print whatever its case or accents" with scenarios {
  with_inputs(() => {
    expect_small_print(
      ["indirim", "kış", "δωρεάν", "réduction", "cafe offert"],
      ["İndirim", "İNDİRİM", "KIŞ", "ΔΩΡΕΑΝ", "REDUCTION", "Café offert", "Cafe\u{301} offert"],
    )
  })
}

test "a minus sign counts as a hyphen in an offer" with scenarios {
  with_inputs(() => {
    phrases: [Str] = ["-20%", "−30%", "1-2 days", "0% APR"]
    offers: [Str] = ["−20%", "Now -30%", "In 1−2 days", "0.0% APR"]
    expect_small_print(phrases, offers)
    expect run_offers(phrases, offers + ["Now 20%", "Now 30%"])
      == CommandResult { stdout: "6 ads exported, 4 with fallbacks. 0 ads withheld.\n" }
  })
}

test "an offer keeps its small print however its fraction is written" with scenarios {
  phrase = each("1/2 price", "½ price", "1\u{2044}2 price")
  with_inputs(() => {
    offers: [Str] = ["½ price Sofas", "1\u{2044}2 price Beds", "1/2 price Sofas"]
    expect_small_print([phrase], offers)
    expect_none_found([phrase], ["¼ price Rugs", "11/2 price Cots"])
  })
}

test "a Korean offer keeps its small print before a letter that stands alone" with scenarios {
  with_inputs(() => {
    expect_small_print(["무료"], ["배송 무료ㄳ", "배송 무료ㄵ", "배송 무료ㄿ", "무료ㅋㅋ"])
    expect_none_found(["무료"], ["무룡 가구", "무룡 가구ㄳ", unicode.nfd("무룡 가구")])
  })
}

test "only accents are set aside in finding a phrase" with scenarios {
  with_inputs(() => {
    expect_none_found(["ハ", "하", "कम", "free"], ["パ", "한", "काम", "Golf réels"])
  })
}

test "other words and numbers aren't taken for an offer" with scenarios {
  with_inputs(() => {
    expect_none_found(
      ["0% APR", "free", "1-2 days", "-20%", "50% off"],
      ["10% APR", "10%APR", "Golf reels", "In 12 days", "Now 20%"],
    )
  })
}

test "a hyphen or a missing space makes a different headline" with scenarios {
  with_inputs(() => {
    headlines = ["Half price", "Half-price", "Halfprice", "HALF  PRICE"].join("\nheadline: ")
    expect run_campaign("ad: a\nheadline: {headlines}\nor: Visit us")
      == CommandResult { stdout: "1 ad exported, 1 with fallbacks. 0 ads withheld.\n" }
    expect exported() == ["Half price|Half-price|Halfprice|Visit us|"]
  })
}

test "a fraction sign repeats a headline that has it typed out" with scenarios {
  with_inputs(() => {
    expect run_campaign("ad: a\nheadline: 1/2 price\nheadline: ½ price\nor: Shop now")
      == CommandResult { stdout: "1 ad exported, 1 with fallbacks. 0 ads withheld.\n" }
    expect exported() == ["1/2 price|Shop now|"]
  })
}

test "an ad is withheld if only a dot tells two of its headlines apart" with scenarios {
  with_inputs(() => {
    headlines = ["Réduction", "REDUCTION", "kış", "kiş", "−20%", "-20%"].join("\nheadline: ")
    expect run_campaign("ad: a\nheadline: {headlines}") == CommandResult {
      exit_code: 1,
      stdout: "0 ads exported, 0 with fallbacks. 1 ad withheld.\n",
    }

    expect exported().is_empty()
    expect_in_proof("Headline 4 has no wording that fits\n    not \"kiş\": it repeats")
  })
}

test "a headline repeats another whatever its apostrophes and its kinds of i" with scenarios {
  (first, second, shown) = each(
    ("İndirim", "İNDİRİM", "Shop now"),
    ("Kış", "KIŞ", "Shop now"),
    ("Alder's", "Alder’s", "Shop now"),
    ("Réduction", "REDUCTION", "REDUCTION"),
    ("Half price", "Half-price", "Half-price"),
    ("−20%", "-20%", "-20%"),
  )

  with_inputs(() => {
    copy_lines = "ad: a\nheadline: {first}\nheadline: {second}\nor: Shop now"
    expect run_campaign(copy_lines).exit_code == 0
    expect exported() == ["{first}|{shown}|"]
  })
}

test "a spreadsheet error has no value, and the proof sheet says so" with scenarios {
  with_inputs(() => {
    rows = "Ely,Sofas,#N/A\nEly,Beds, #DIV/0! \nEly,Rugs,£5\nEly,Lamps,#1 for value"
    expect run_campaign(
      "ad: a\nheadline: \{product} \{price}\nor: \{product}",
      "town,product,price\n{rows}",
    ) == CommandResult { stdout: "4 ads exported, 2 with fallbacks. 0 ads withheld.\n" }

    expect exported() == ["Sofas|", "Beds|", "Rugs £5|", "Lamps #1 for value|"]
    expect read_file("out/proof.txt") is some(sheet)
      and sheet.count(`not "{product} {price}": {price} is a spreadsheet error`) == 2
  })
}

test "an offer is withheld if its small print would have a spreadsheet error" with scenarios {
  with_inputs(() => {
    summary = "1 ad exported, 0 with fallbacks. 1 ad withheld.\n"
    expect run_campaign(
      "{sale}\nad: a\nheadline: Half-price \{product}",
      "town,product,ends\nEly,Sofas,1 May\nDiss,Sofas,#REF!",
      banner(room: 60),
    ) == CommandResult { exit_code: 1, stdout: summary }

    expect exported() == ["Half-price Sofas|Ends 1 May."]
    expect_in_proof(`in its small print [sale], {ends} is a spreadsheet error`)
  })
}

test "a spreadsheet error as a town or a product is a mistake" with scenarios {
  (row, column) = each(("#N/A,Beds", "town"), ("Diss,#NAME?", "product"))
  with_inputs(() => {
    expect run_campaign("ad: a\nheadline: \{product}", "{sofas}\n{row}")
      == refused("data.csv:3: the {column} is a spreadsheet error")
    expect outputs() == (none, none)
  })
}

test "only the client's data is searched for spreadsheet errors" with scenarios {
  with_inputs(() => {
    copy_lines = "small print: #NUM!\ntext: #NUM!\nad: #N/A\nheadline: #N/A [#NUM!]"
    expect run_campaign(copy_lines, data_text, "#REF!,30,45,9,1").exit_code == 0
    expect exported() == ["#N/A|#NUM!", "#N/A|#NUM!"]
  })
}

test "a phrase that finds nothing is warned of, and its ads still go out" with scenarios {
  with_inputs(() => {
    phrases = "when: \"half price\"\nwhen: half price, 50% off\nwhen: free"
    ad = "ad: a\nheadline: Half price \{product}\ndescription: Free fitting in \{town}."
    expect run_campaign("{terms}\n{phrases}\n{ad}", "{sofas}\nDiss,Beds", banner(room: 60))
      == CommandResult {
        stdout: "2 ads exported, 0 with fallbacks. 0 ads withheld.\n",
        stderr: warning(3, `"half price"`) + warning(4, "half price, 50% off"),
      }

    expect exported() == [
      "Half price Sofas|Free fitting in Ely.|Terms apply.",
      "Half price Beds|Free fitting in Diss.|Terms apply.",
    ]
  })
}

test "a phrase whose slot never has a value is warned of" with scenarios {
  with_inputs(() => {
    phrases = "when: \{price}\nwhen: \{discount} off"
    ad = "ad: a\nheadline: \{product} from \{price}\ndescription: 20% off in \{town}."
    rows = "town,product,price,discount\nEly,Sofas,£299,\nDiss,Beds,,#N/A"
    expect run_campaign("{terms}\n{phrases}\n{ad}", rows, banner(room: 60)) == CommandResult {
      exit_code: 1,
      stdout: "1 ad exported, 0 with fallbacks. 1 ad withheld.\n",
      stderr: warning(4, `{discount} off`),
    }
  })
}

test "a phrase is used even by a wording that's tagged, too long or not needed" with scenarios {
  with_inputs(() => {
    phrases = "when: half price\nwhen: price\nwhen: free"
    long = `Half price {product} in our {town} showroom today [terms]`
    ad = "ad: a\nheadline: {long}\nor: \{product}\nor: Free fitting"
    expect run_campaign("{terms}\n{phrases}\n{ad}", sofas, banner(room: 60))
      == CommandResult { stdout: "1 ad exported, 1 with fallbacks. 0 ads withheld.\n" }
  })
}

test "a warning gives the phrase just as it was typed" with scenarios {
  phrase = each(`{ TOWN }  [[Soldes]] # Été`, "\u{200f}מבצע\u{a0}\u{ad}\\n", "long".repeat(500))
  with_inputs(() => {
    expect run_campaign("{terms}\n\n  WHEN :  {phrase} \r\nad: a\nheadline: Go", data_text).stderr
      == warning(4, phrase)
  })
}

test "a run that writes nothing gives no warning" with scenarios {
  with_inputs(() => {
    unused = "{terms}\nwhen: free\nad: a\nheadline: Go"
    expect run_campaign("{unused}\nor:", data_text) == refused("copy.txt:6: the wording is blank")

    write_file("copy.txt", unused)
    write_file("out/proof.txt/note", "The folder is in the way.")
    blocked = run_command(command)
    expect blocked.exit_code == 3 and not blocked.stderr.contains("warning")
  })
}

// These serve as phrases, wordings and small print. A plain `contains` is the model of the search.
table Words | source: Str {
  free      | "free"
  bed       | "bed"
  free_bed  | "free bed"
  quoted    | `"free"`
  offer     | `{offer}`
  free_item | `free {offer}`
  too_long  | "a sofa that is far too long for any headline"
}

table Offer | cell: Str {
  bed       | "bed"
  sofa      | "sofa"
  blank     | ""
  error     | "#N/A"
}

fn Words.filled(self, offer: Offer) -> Text? {
  if @source.has('{') and offer is :blank | :error { return none }
  @source.replace(`{offer}`, offer.cell)
}

data DrawnNotice { text: Words, phrases: [Words?; 3] }
data DrawnAd { headline: Words, is_tagged: Bool, fallback: Words?, description: Words? }
type Offers = List<Offer> where 1 <= it.size <= 3

fn DrawnAd.wordings(self) -> List<Words> {
  [some(@headline), @fallback, @description].filter_map(words => words)
}

fn is_used(phrase: Words, ads: [DrawnAd], offers: Offers) -> Bool {
  offers.any(
    offer => phrase.filled(offer) is some(wanted)
      and ads
        .flat_map(ad => ad.wordings())
        .any(words => words.filled(offer) is some(text) and text.contains(wanted))
  )
}

test "there's a warning for each unused phrase, in order, and for no other" (
  notices: [DrawnNotice; 2],
  ads: [DrawnAd; 2],
  offers: Offers,
) with scenarios {
  set_time_limit(120s)
  var lines = List<Text>(), warnings = ""
  for at, notice in notices {
    lines.append(["small print: n{at}", "text: {notice.text.source}"])
    for phrase in notice.phrases.filter_map(words => words) {
      lines.push("when: {phrase.source}")
      if not is_used(phrase, ads, offers) { warnings.add(warning(lines.size, phrase.source)) }
    }

    ad = ads[at]
    lines.push("ad: a{at}")
    lines.push("headline: {ad.headline.source}{if ad.is_tagged { " [n0]" } else { "" }}")
    if ad.fallback is some(words) { lines.push("or: {words.source}") }
    if ad.description is some(words) { lines.push("description: {words.source}") }
  }

  rows = offers.map(offer => "\nEly,Sofas,{offer.cell}").join("")
  with_inputs(() => {
    expect run_campaign(lines.join("\n"), "town,product,offer{rows}", banner(room: 12)).stderr
      == warnings
  })
}

// One very long phrase stands in for a deck's many, so that the difference is beyond doubt.
test "a phrase with no slot isn't read again for every row" with scenarios {
  with_inputs(() => {
    expect_none_found(["送料無料".repeat(50_000)], List.filled(10_000, "Sale"))
  })
}

test "a phrase with a slot isn't read again for every wording" with scenarios {
  with_inputs(() => {
    phrase = "\{town} {"送料無料".repeat(50_000)}"
    ad = "ad: a\nheadline: Sale{"\nor: Sale".repeat(10_000)}"
    expect run_campaign("{terms}\nwhen: {phrase}\n{ad}")
      == CommandResult { stdout: "{one_ad}\n", stderr: warning(3, phrase) }
  })
}

test "--only makes and counts one placement's ads, under the same columns" with scenarios {
  name = each("banner", "BANNER")
  with_inputs(() => {
    summary = "2 ads exported, 2 with fallbacks. 0 ads withheld.\n"
    expect run_command("{command} --only {name}") == CommandResult { stdout: summary }
    expect read_file("out/upload.csv")
      == expected_upload.lines().filter(row => not row.contains("search")).join("\r\n") + "\r\n"
    expect read_file("out/proof.txt") is some(sheet) and not sheet.contains("search")
  })
}

test "--only needs a placement that's in the limits" with scenarios {
  with_inputs(() => {
    expect run_command("{command} --only feed")
      == refused(`--only: limits.csv has no placement named "feed"`)
    expect outputs() == (none, none)
  })
}

test "--only gives the same warnings, even if it leaves no ad" with scenarios {
  with_inputs(() => {
    ad = "ad: a\nplacements: search\nheadline: Free beds"
    write_file("copy.txt", "{terms}\nwhen: free\nwhen: sale\n{ad}")
    expect run_command("{command} --only banner") == CommandResult {
      stdout: "0 ads exported, 0 with fallbacks. 0 ads withheld.\n",
      stderr: warning(4, "sale"),
    }

    expect exported().is_empty()
  })
}

const layout_command = "{command} --layout layout.csv"
const uncarried = "Description 1 couldn't carry the small print"

const spring = """
  ad: spring
  headline: Half price \{product}
  or: \{product} in \{town}
  description: Made by hand in \{town}.
  or: Made by hand.
  """

const platform_layout = """
  Campaign,\{ad} - \{placement}
  Title,\{headline 1}
  Body,\{description 1}
  Final URL,\{url}?src=ads
  """

// The first description needs 32 with its small print, and the second needs 25.
fn with_platform(scene: fn()) {
  with_inputs(() => {
    write_file("copy.txt", "{sale}\n\n{spring}\n")
    write_file("data.csv", "town,product,ends,url\nEly,Sofas,1 May,/sofas\n")
    write_limits("a,30,32,60,1\nb,30,31,60,1\nc,30,25,60,1\nd,30,24,60,1\n")
    write_layout(platform_layout)
    scene()
  })
}

fn expect_upload(rows: [Str]) {
  expect read_file("out/upload.csv") == rows.join("\r\n") + "\r\n"
}

test "a layout with no column for small print has it in Description 1" with scenarios {
  with_platform(() => {
    expect run_command(layout_command)
      == CommandResult { stdout: "4 ads exported, 3 with fallbacks. 0 ads withheld.\n" }
    expect_upload([
      `"Campaign","Title","Body","Final URL"`,
      `"spring - a","Half price Sofas","Made by hand in Ely. Ends 1 May.","/sofas?src=ads"`,
      `"spring - b","Half price Sofas","Made by hand. Ends 1 May.","/sofas?src=ads"`,
      `"spring - c","Half price Sofas","Made by hand. Ends 1 May.","/sofas?src=ads"`,
      `"spring - d","Sofas in Ely","Made by hand in Ely.","/sofas?src=ads"`,
    ])

    expect_in_proof("""
        Description 1: Made by hand. Ends 1 May.
          not "Made by hand in Ely.": {uncarried}: together they'd come to 32, and the limit is 31
      """)
    expect_in_proof("not \"Half price Sofas\": {uncarried}: none of its wordings would fit\n")
  })
}

test "a layout with a column for small print keeps it out of the description" with scenarios {
  with_platform(() => {
    write_layout("{platform_layout}\nTerms,\{Small Print}")
    expect run_command(layout_command)
      == CommandResult { stdout: "4 ads exported, 0 with fallbacks. 0 ads withheld.\n" }
    cells = `"Half price Sofas","Made by hand in Ely.","/sofas?src=ads","Ends 1 May."`
    expect_upload([
      `"Campaign","Title","Body","Final URL","Terms"`,
      `"spring - a",` + cells,
      `"spring - b",` + cells,
      `"spring - c",` + cells,
      `"spring - d",` + cells,
    ])
  })
}

test "a layout needs columns only for the ads that the run covers" with scenarios {
  with_platform(() => {
    poster = "ad: poster\nplacements: a\nheadline: One\nheadline: Two\nheadline: Three"
    write_file("copy.txt", "{sale}\n\n{spring}\n\n{poster}\n")
    write_layout("H1,\{headline 1}\nH2,\{headline 2}\nD1,\{description 1}\nStatus,")
    expect run_command("{layout_command} --only B")
      == CommandResult { stdout: "1 ad exported, 1 with fallbacks. 0 ads withheld.\n" }
    expect_upload([
      `"H1","H2","D1","Status"`,
      `"Half price Sofas","","Made by hand. Ends 1 May.",""`,
    ])

    expect run_command(layout_command + each("", " --only a"))
      == refused(`layout.csv:1: the ad "poster" needs a column for {headline 3}`)
  })
}

test "a row that can't fill the layout is withheld, and the proof sheet says why" with scenarios {
  with_platform(() => {
    rows = "Ely,Sofas,1 May,/sofas\nDiss,Sofas,1 May,\nEye,Sofas,1 May,#N/A\n"
    write_file("data.csv", "town,product,ends,url\n{rows}")
    write_limits("search,30,90,60,1\n")
    summary = "1 ad exported, 0 with fallbacks. 2 ads withheld.\n"
    expect run_command(layout_command) == CommandResult { exit_code: 1, stdout: summary }
    expect_upload([
      `"Campaign","Title","Body","Final URL"`,
      `"spring - search","Half price Sofas","Made by hand in Ely. Ends 1 May.","/sofas?src=ads"`,
    ])

    expect read_file("out/proof.txt") == """
      {summary}
      WITHHELD

      spring / search / Diss / Sofas (data line 3)
        Final URL can't be filled: \{url} is blank

      spring / search / Eye / Sofas (data line 4)
        Final URL can't be filled: \{url} is a spreadsheet error

      """
  })
}

test "a withheld row is searched for the warnings, and the layout's text isn't" with scenarios {
  with_platform(() => {
    write_file("copy.txt", "{sale}\nwhen: free\n{spring}")
    write_file("data.csv", "town,product,ends,url\nEly,Sofas,1 May,\n")
    write_layout("{platform_layout}\nCallout,Free fitting")
    expect run_command(layout_command).stderr == warning(4, "free")
  })
}

test "an offer gives way if the description is chosen or missing" with scenarios {
  with_platform(() => {
    write_file(
      "copy.txt",
      """
        {sale}

        ad: late
        description: Made by hand in \{town}.
        or: Made by hand.
        headline: Half price \{product}
        or: \{product}

        ad: bare
        headline: Half price \{product}
        or: \{product}

        ad: stuck
        headline: Half price \{product}
        description: Made by hand in \{town}.
        """,
    )
    write_limits("search,30,31,60,1\n")
    write_layout("Ad,\{ad}\nTitle,\{headline 1}\nBody,\{description 1}")
    summary = "2 ads exported, 2 with fallbacks. 1 ad withheld.\n"
    expect run_command(layout_command) == CommandResult { exit_code: 1, stdout: summary }
    expect_upload([
      `"Ad","Title","Body"`,
      `"late","Sofas","Made by hand in Ely."`,
      `"bare","Sofas",""`,
    ])
    expect_in_proof("not \"Half price Sofas\": {uncarried}: the ad has no description\n")
  })
}

test "small print inside a description is counted as the placement counts" with scenarios {
  with_platform(() => {
    notices = "small print: sale\ntext: 本日限り\nwhen: 半額\nsmall print: delivery\ntext: 離島除く"
    ad = "ad: spring\nheadline: 半額\{product}\nor: \{product}\ndescription: 送料無料"
    write_file("copy.txt", "{notices}\nwhen: 無料\n{ad}")
    write_file("data.csv", "town,product\n東京,ソファ\n")
    write_limits("narrow,30,25,60,1\nwide,30,25,60,2\n")
    write_layout("Where,\{placement}\nTitle,\{headline 1}\nBody,\{description 1}")
    expect run_command(layout_command)
      == CommandResult { stdout: "2 ads exported, 1 with fallbacks. 0 ads withheld.\n" }
    expect_upload([
      `"Where","Title","Body"`,
      `"narrow","半額ソファ","送料無料 本日限り 離島除く"`,
      `"wide","ソファ","送料無料 離島除く"`,
    ])
  })
}

test "a mistake in the layout is reported with its line, and nothing is written" with scenarios {
  with_platform(() => {
    write_layout("Title,\{headline 1}\nFinal URL,\{url}")
    expect run_command(layout_command)
      == refused(`layout.csv:1: the ad "spring" needs a column for {description 1}`)
    write_layout("Body,\{description 1}\nTitle,\{headline 1} | Alder")
    expect run_command(layout_command)
      == refused(`layout.csv:3: {headline 1} can't share its value with anything`)
    expect outputs() == (none, none)
  })
}

test "the layout is never overwritten" with scenarios {
  with_platform(() => {
    write_file("out/upload.csv", "heading,value\n{platform_layout}")
    expect run_command("{command} --layout out/upload.csv")
      == refused("out/upload.csv would be overwritten. Choose another --out")
  })
}

fn run_branded(
  name: Str,
  copy_lines: Str,
  data_lines: Str = sofas,
  limits: Str = "search,30,90,60,1",
) -> CommandResult {
  run_campaign(copy_lines, data_lines, limits, options: "--brand \"{name}\"")
}

fn branded(summary: Str, count: Str) -> CommandResult {
  CommandResult { stdout: "{summary}\nBrand added to {count}.\n" }
}

const town_or_not = "ad: spring\nheadline: \{product} in \{town}\nor: \{product}"

test "--brand is added where there's room, and causes no fallback" with scenarios {
  with_inputs(() => {
    expect run_branded("Alder's", town_or_not, sofas, "a,22,90,60,1\nb,21,90,60,1\nc,11,90,60,1")
      == branded("3 ads exported, 1 with fallbacks. 0 ads withheld.", "1 ad")
    expect exported() == ["Sofas in Ely | Alder's|", "Sofas in Ely|", "Sofas|"]
  })
}

test "the proof sheet shows the brand on an exported ad, and not a withheld one" with scenarios {
  with_inputs(() => {
    ad = "{town_or_not}\nheadline: Handmade\ndescription: Since \{year}."
    rows = "town,product,year\nBury St Edmunds,Sofas,1920\nBury St Edmunds,Beds,"
    summary = "1 ad exported, 1 with fallbacks. 1 ad withheld."
    expect run_branded("Alder's", ad, rows, "search,20,90,60,1")
      == CommandResult { ..branded(summary, "1 ad"), exit_code: 1 }
    expect exported() == ["Sofas | Alder's|Handmade|Since 1920.|"]
    expect_in_proof("{summary}\n\nWITHHELD\n")
    expect_in_proof("(data line 2)\n  Headline 1: Sofas | Alder's\n")
    expect_in_proof("(data line 3)\n  Headline 1: Beds\n")
  })
}

test "--brand isn't added to a first headline that has the name" with scenarios {
  with_inputs(() => {
    plain = "ad: plain\nheadline: \{product}\nheadline: Visit Alder's"
    expect run_branded("Alder's", "ad: named\nheadline: ALDER'S \{product}\n\n{plain}")
      == branded("2 ads exported, 0 with fallbacks. 0 ads withheld.", "1 ad")
    expect exported() == ["ALDER'S Sofas||", "Sofas | Alder's|Visit Alder's|"]

    expect run_branded("Ash", just_product, "town,product\nEly,Cashmere throws")
      == branded(one_ad, "0 ads")
    expect exported() == ["Cashmere throws|"]
  })
}

test "--brand isn't said twice over the form of an apostrophe" with scenarios {
  with_inputs(() => {
    ad = "{just_product}\nheadline: Sofas | Alder’s"
    rows = "town,product\nEly,Alder’s Sofas\nEly,Sofas\nEly,Beds"
    expect run_branded("Alder's", ad, rows)
      == branded("3 ads exported, 0 with fallbacks. 0 ads withheld.", "1 ad")
    expect exported()
      == ["Alder’s Sofas", "Sofas", "Beds | Alder's"].map(first => "{first}|Sofas | Alder’s|")
  })
}

test "--brand isn't added to a first headline that has the name with other accents" with scenarios {
  with_inputs(() => {
    rows = "İzmir,İSTİKBAL KÖŞE\nİzmir,ISTIKBAL KOSE\nİzmir,ıstıkbal köşe\nİzmir,Koltuk"
    expect run_branded("İstikbal Köşe", just_product, "town,product\n{rows}")
      == branded("4 ads exported, 0 with fallbacks. 0 ads withheld.", "1 ad")
    expect exported()
      == ["İSTİKBAL KÖŞE|", "ISTIKBAL KOSE|", "ıstıkbal köşe|", "Koltuk | İstikbal Köşe|"]

    expect run_branded("Κωτσόβολος", just_product, "town,product\nΑθήνα,ΚΩΤΣΟΒΟΛΟΣ")
      == branded(one_ad, "0 ads")
    expect exported() == ["ΚΩΤΣΟΒΟΛΟΣ|"]
  })
}

test "--brand is counted as the placement counts" with scenarios {
  with_inputs(() => {
    limits = "narrow,10,90,60,1\ntight,16,90,60,2\nroomy,17,90,60,2"
    expect run_branded("山田家具", just_product, "town,product\n東京,ソファ", limits)
      == branded("3 ads exported, 0 with fallbacks. 0 ads withheld.", "2 ads")
    expect exported() == ["ソファ | 山田家具|", "ソファ|", "ソファ | 山田家具|"]
  })
}

test "--brand works with --only and --layout" with scenarios {
  with_inputs(() => {
    notice = "small print: sale\ntext: Ends 1 May.\nwhen: half price"
    ad = "ad: spring\ndescription: Made by hand.\nheadline: Half price \{product}"
    limits = "search,29,90,60,1\nbanner,40,90,60,1"
    write_layout("Title,\{headline 1}\nBody,\{description 1}")
    options = `--only search --layout layout.csv --brand "  Alder [UK] "`
    expect run_campaign("{notice}\n\n{ad}", sofas, limits, options) == branded(one_ad, "1 ad")
    expect_upload([`"Title","Body"`, `"Half price Sofas | Alder [UK]","Made by hand. Ends 1 May."`])
  })
}

test "--brand leaves off a name with an offer, and changes no warning" with scenarios {
  with_inputs(() => {
    expect run_branded("Freeman", "{terms}\nwhen: free\n{just_product}")
      == CommandResult { ..branded(one_ad, "0 ads"), stderr: warning(3, "free") }
    expect exported() == ["Sofas|"]
  })
}

test "a mistake in --brand is reported, and nothing is written" with scenarios {
  (name, flaw) = each(
    ("", "is blank"),
    (" ", "is blank"),
    (`Alder's {town}`, "contains a brace"),
    ("Alder\tUK", "contains a line break or another control character"),
  )

  with_inputs(() => {
    expect run_branded(name, just_product) == refused("--brand: the name {flaw}")
    expect outputs() == (none, none)
  })
}

test "an option that's given twice is a mistake, and nothing is written" with scenarios {
  (name, more) = each(
    ("--data", "--data south.csv"),
    ("--data", "--data data.csv"),
    ("--limits", "--limits=limits.csv"),
    ("--out", "--out out"),
    ("--only", "--only search --only banner"),
    ("--layout", "--layout layout.csv --layout layout.csv"),
    ("--brand", "--brand Ash --brand=Ash"),
  )

  with_inputs(() => {
    write_file("south.csv", "town,product\nBath,Rugs")
    write_layout(`Title,{headline 1}`)
    result = run_campaign(just_product, sofas, "search,30,90,60,2\nbanner,23,45,0,1", options: more)
    expect result.exit_code == 2 and result.stdout == ""
    expect result.stderr.contains("{name} was given twice")
    expect outputs() == (none, none)
  })
}

test "each reading of a text finds its offer, and no other" with scenarios {
  with_inputs(() => {
    expect run_offers(
      ["0% APR", "große Rabatte", "ᾠδή", "무료", "ハ"],
      ["①0% APR", "GROSSE RABATTE", "ΩΔΗ", "ΩΙΔΗ", "ㅁㅜㄹㅛ", "ﾊﾟ", "１0% APR"],
    )
      == CommandResult {
        stdout: "7 ads exported, 5 with fallbacks. 0 ads withheld.\n",
        stderr: warning(7, "ハ"),
      }

    expect exported()[..5].all(row => row == "Visit us|")
    expect exported()[5..] == ["ﾊﾟ|", "１0% APR|"]
  })
}

test "phrases with slots follow each row, beside those that have none" with scenarios {
  with_inputs(() => {
    phrases = "when: free\nwhen: \{discount} off\nwhen: half price\nwhen: from \{price}"
    rows = """
      town,product,offer,discount,price
      Ely,Sofas,20% off,20%,£5
      Ely,Beds,20% off,,£5
      Ely,Rugs,From £5,10%,£5
      Ely,Cots,From £5,10%,£9
      Ely,Lamps,Free fitting,,#N/A
      Ely,Desks,Half price,,
      """

    expect run_campaign("{terms}\n{phrases}\nad: a\nheadline: \{offer}\nor: Visit us", rows)
      == CommandResult { stdout: "6 ads exported, 4 with fallbacks. 0 ads withheld.\n" }
    expect exported()
      == ["Visit us|", "20% off|", "Visit us|", "From £5|", "Visit us|", "Visit us|"]
  })
}

test "small print that's named twice takes its room once" with scenarios {
  with_inputs(() => {
    copy_lines = """
      small print: sale
      text: Ends 1 May.

      small print: stock
      text: While stocks last.

      ad: a
      headline: Sale [[new]] [sale]
      or: \{product}
      description: Hurry [stock] [SALE]
      or: Come in
      """

    expect run_campaign(copy_lines, sofas, "a,10,90,30,1\nb,10,90,29,1\nc,10,90,10,1")
      == CommandResult { stdout: "3 ads exported, 2 with fallbacks. 0 ads withheld.\n" }
    expect exported() == [
      "Sale [new]|Hurry|Ends 1 May. While stocks last.",
      "Sale [new]|Come in|Ends 1 May.",
      "Sofas|Come in|",
    ]
  })
}

test "the inputs are read however an editor or a spreadsheet saved them" with scenarios {
  with_inputs(() => {
    write_file(
      "copy.txt",
      "# Spring\r\nAD: a\r\n  Headline: \{product} \{PRICE}\r\n  Or: \{product}\r\n",
    )
    write_file(
      "data.csv",
      "\u{feff}Product;TOWN;Price\r\n\r\n Sofas ;Ely;\"£1,099\"\r\n;;\r\nSofas;Ely;£5\r\n",
    )
    write_file(
      "limits.csv",
      "placement\theadline\tdescription\tsmall print\twide\na\t12\t90\t0\t1\nb\t11\t90\t0\t1\n",
    )
    expect run_command(command)
      == CommandResult { stdout: "4 ads exported, 1 with fallbacks. 0 ads withheld.\n" }
    expect exported() == ["Sofas £1,099|", "Sofas|", "Sofas £5|", "Sofas £5|"]
  })
}

test "a second header in the data is a mistake, and nothing is written" with scenarios {
  with_inputs(() => {
    expect run_campaign(just_product, "{sofas}\nproduct,town\nBeds,Diss")
      == refused("data.csv:3: this row is another header. Keep only the first")
    expect outputs() == (none, none)
  })
}

test "--brand adds a name with an offer to just the ads with its small print" with scenarios {
  with_inputs(() => {
    expect run_branded(
      "Freeman's",
      "{terms}\nwhen: free\n{just_product}",
      "town,product\nEly,Free beds\nEly,Sofas",
    ) == branded("2 ads exported, 0 with fallbacks. 0 ads withheld.", "1 ad")
    expect exported() == ["Free beds | Freeman's|Terms apply.", "Sofas|"]
  })
}
