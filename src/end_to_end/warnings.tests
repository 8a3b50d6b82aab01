// The warnings of "when:" phrases that find nothing.
import server/scenarios { CommandResult, run_command, write_file }
import /src/main {
  banner, command, data_text, exported, refused, run_campaign, sofas, terms, warning, with_inputs,
}

test "a phrase that finds nothing is warned of, and its ads still go out" with scenarios {
  with_inputs(() => {
    phrases = "when: \"half price\"\nwhen: half price, 50% off\nwhen: free"
    ad = "ad: a\nheadline: Half price \{product}\ndescription: Free fitting in \{town}."
    expect run_campaign("{terms}\n{phrases}\n{ad}", "{sofas}\nDiss,Beds", banner(room: 60))
      == CommandResult {
        stdout: "2 ads exported, 0 with fallbacks. 0 ads withheld.\n",
        stderr: warning(3, `"half price"`) + warning(4, "half price, 50% off"),
      }

    expect exported() == [
      "Half price Sofas|Free fitting in Ely.|Terms apply.",
      "Half price Beds|Free fitting in Diss.|Terms apply.",
    ]
  })
}

test "a phrase whose slot never has a value is warned of" with scenarios {
  with_inputs(() => {
    phrases = "when: \{price}\nwhen: \{discount} off"
    ad = "ad: a\nheadline: \{product} from \{price}\ndescription: 20% off in \{town}."
    rows = "town,product,price,discount\nEly,Sofas,£299,\nDiss,Beds,,#N/A"
    expect run_campaign("{terms}\n{phrases}\n{ad}", rows, banner(room: 60)) == CommandResult {
      exit_code: 1,
      stdout: "1 ad exported, 0 with fallbacks. 1 ad withheld.\n",
      stderr: warning(4, `{discount} off`),
    }
  })
}

test "a phrase is used even by a wording that's tagged, too long or not needed" with scenarios {
  with_inputs(() => {
    phrases = "when: half price\nwhen: price\nwhen: free"
    long = `Half price {product} in our {town} showroom today [terms]`
    ad = "ad: a\nheadline: {long}\nor: \{product}\nor: Free fitting"
    expect run_campaign("{terms}\n{phrases}\n{ad}", sofas, banner(room: 60))
      == CommandResult { stdout: "1 ad exported, 1 with fallbacks. 0 ads withheld.\n" }
  })
}

test "a warning gives the phrase just as it was typed" with scenarios {
  phrase = each(`{ TOWN }  [[Soldes]] # Été`, "\u{200f}מבצע\u{a0}\u{ad}\\n", "long".repeat(500))
  with_inputs(() => {
    expect run_campaign("{terms}\n\n  WHEN :  {phrase} \r\nad: a\nheadline: Go", data_text).stderr
      == warning(4, phrase)
  })
}

test "a run that writes nothing gives no warning" with scenarios {
  with_inputs(() => {
    unused = "{terms}\nwhen: free\nad: a\nheadline: Go"
    expect run_campaign("{unused}\nor:", data_text) == refused("copy.txt:6: the wording is blank")

    write_file("copy.txt", unused)
    write_file("out/proof.txt/note", "The folder is in the way.")
    blocked = run_command(command)
    expect blocked.exit_code == 3 and not blocked.stderr.contains("warning")
  })
}

// These serve as phrases, wordings and small print. A plain `contains` is the model of the search.
table Words | source: Str {
  free      | "free"
  bed       | "bed"
  free_bed  | "free bed"
  quoted    | `"free"`
  offer     | `{offer}`
  free_item | `free {offer}`
  too_long  | "a sofa that is far too long for any headline"
}

table Offer | cell: Str {
  bed       | "bed"
  sofa      | "sofa"
  blank     | ""
  error     | "#N/A"
}

fn Words.filled(self, offer: Offer) -> Text? {
  if @source.has('{') and offer is :blank | :error { return none }
  @source.replace(`{offer}`, offer.cell)
}

data DrawnNotice { text: Words, phrases: [Words?; 3] }
data DrawnAd { headline: Words, is_tagged: Bool, fallback: Words?, description: Words? }
type Offers = List<Offer> where 1 <= it.size <= 3

fn DrawnAd.wordings(self) -> List<Words> {
  [some(@headline), @fallback, @description].filter_map(words => words)
}

fn is_used(phrase: Words, ads: [DrawnAd], offers: Offers) -> Bool {
  offers.any(
    offer => phrase.filled(offer) is some(wanted)
      and ads
        .flat_map(ad => ad.wordings())
        .any(words => words.filled(offer) is some(text) and text.contains(wanted))
  )
}

test "there's a warning for each unused phrase, in order, and for no other" (
  notices: [DrawnNotice; 2],
  ads: [DrawnAd; 2],
  offers: Offers,
) with scenarios {
  set_time_limit(120s)
  var lines = List<Text>(), warnings = ""
  for at, notice in notices {
    lines.append(["small print: n{at}", "text: {notice.text.source}"])
    for phrase in notice.phrases.filter_map(words => words) {
      lines.push("when: {phrase.source}")
      if not is_used(phrase, ads, offers) { warnings.add(warning(lines.size, phrase.source)) }
    }

    ad = ads[at]
    lines.push("ad: a{at}")
    lines.push("headline: {ad.headline.source}{if ad.is_tagged { " [n0]" } else { "" }}")
    if ad.fallback is some(words) { lines.push("or: {words.source}") }
    if ad.description is some(words) { lines.push("description: {words.source}") }
  }

  rows = offers.map(offer => "\nEly,Sofas,{offer.cell}").join("")
  with_inputs(() => {
    expect run_campaign(lines.join("\n"), "town,product,offer{rows}", banner(room: 12)).stderr
      == warnings
  })
}
