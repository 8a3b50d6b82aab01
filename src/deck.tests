import ./helpers { complaint }

const search = Placement { name: "Search", wide: 2, headline: 30, description: 90, small_print: 60 }
const feed = Placement { ..search, name: "feed" }

fn parsed(text: Str) -> Deck { parse(text, ["town"], [search, feed]) }
fn plain(words: Str) -> Template { Template { pieces: [:words(words)] } }

test "a deck has ads and small print, in any order" {
  deck = parsed("""
    \u{feff}# Spring campaign\r
    Ad: Spring\r
    headline: Now: half price [Sale] [stock]
          or: \{town}

    description: #1 for [[big]] sofas

    small print: sale
    when: half price
    text: Ends Monday.
    when: 50% off
    small print: Stock
    text: While stocks last.
    """)

  expect deck.notices == [
    Notice {
      name: "sale",
      template: plain("Ends Monday."),
      triggers: [
        Trigger { template: plain("half price"), line: 9, typed: "half price" },
        Trigger { template: plain("50% off"), line: 11, typed: "50% off" },
      ],
    },
    Notice { name: "stock", template: plain("While stocks last.") },
  ]

  headlines = [
    Alternative { template: plain("Now: half price"), tags: ["sale", "stock"] },
    Alternative { template: Template { pieces: [:slot("town")] } },
  ]

  fields = [
    Field { kind: :headline, alternatives: headlines },
    Field {
      kind: :description,
      alternatives: [Alternative { template: plain("#1 for [big] sofas") }],
    },
  ]

  expect deck.ads == [AdCopy { name: "Spring", placements: [search, feed], fields }]
}

test "an ad can name its placements" {
  expect parsed("ad: a\nplacements: search, SEARCH\nheadline: x").ads[0].placements == [search]
  expect complaint(parsed, "ad: a\nplacements: feed, radio")
    == `2: the limits have no placement named "radio"`
  expect complaint(parsed, "ad: a\nplacements:") == `2: the limits have no placement named ""`
}

test "a mistyped call for small print is refused" {
  expect complaint(parsed, "ad: a\nheadline: Free [sael]")
    == "2: there's no small print named [sael]"
  expect complaint(
    parsed,
    "ad: a\nheadline: Free {each("[sale", "sale]", "[sale] now", "[sale]]", "[[sale]")}",
  ) == "2: small print is named last, as [name]. For a bracket, write [[ or ]]"
  expect complaint(parsed, "ad: a\nheadline: Free \u{ff3b}sale\u{ff3d}")
    == "2: write [ and ], not full-width brackets"
}

test "small print has exactly one text" {
  expect complaint(parsed, "small print: a") == `1: this small print has no "text:" line`
  expect complaint(parsed, "small print: a\ntext:") == "2: the wording is blank"
  expect complaint(parsed, "small print: a\ntext: x\ntext: y")
    == `3: this small print already has a "text:" line`
  expect complaint(parsed, "small print: a\ntext: x\nor: y")
    == `3: small print can't have a line tagged "or:"`
  expect complaint(parsed, "small print: a\ntext: x [a]")
    == "2: small print can't call for other small print"
  expect complaint(parsed, "small print: a\nsmall print: A")
    == `2: "small print: A" is defined twice`
}

test "a line that's out of place is refused" {
  expect complaint(parsed, "") == `1: there's no "ad:" record`
  expect complaint(parsed, "headline: x") == `1: expected "ad:" or "small print:" first`
  expect complaint(parsed, "ad: a\nBig sale")
    == `2: expected a tag and a colon, such as "headline:"`
  expect complaint(parsed, "ad: a\nor: x") == `2: "or:" must follow a headline or a description`
  expect complaint(parsed, "ad: a\nhedline: x") == `2: an ad can't have a line tagged "hedline:"`
  expect complaint(parsed, "ad: a\ndescription: x") == "1: this ad has no headline"
  expect complaint(parsed, "ad:\nheadline: x") == "1: the name is blank"
}

// Whatever a writer might type in a wording, and what it stands for in Ely.
table Keys   | typed: Str | meant: Str {
  word       | "Sale"     | "Sale"
  tag_name   | "or:"      | "or:"
  hash       | "#"        | "#"
  space      | " "        | " "
  no_break   | "\u{a0}"   | "\u{a0}"
  invisible  | "\u{ad}"   | "\u{ad}"
  accent     | "e\u{301}" | "e\u{301}"
  full_width | "ＯＦＦ"   | "ＯＦＦ"
  dash       | "–"        | "–"
  quotes     | `"’`       | `"’`
  backslash  | `\n`       | `\n`
  opening    | "[["       | "["
  closing    | "]]"       | "]"
  slot       | `{town}`   | "Ely"
  loose_slot | `{ TOWN }` | "Ely"
}

test "a wording is read exactly as it was typed, wherever it stands" (keys: List<Keys>) {
  typed = "<{keys.map(key => key.typed).join("")}>"
  deck = parsed("""
    small print: terms
    text: {typed}
    when: {typed}
    ad: a
    headline: {typed}
    or:{typed}[terms]
    description: {typed} [terms]\r

    """)

  [notice] = deck.notices else panic("there's one piece of small print")
  alternatives = deck.ads[0].fields.flat_map(field => field.alternatives)
  expect alternatives.map(alternative => alternative.tags.join("")) == ["", "terms", "terms"]

  cells: template.Cells = Map.of_pairs([("town", :value("Ely"))])
  templates = alternatives.map(alternative => alternative.template)
    + [notice.template, notice.triggers[0].template]
  for read in templates {
    expect read.fill(cells) == "<{keys.map(key => key.meant).join("")}>"
  }
}

test "a comment can't hide a line that an editor shows below it" {
  line_break = each("\r", "\u{b}", "\u{c}", "\u{85}", "\u{2028}", "\u{2029}")
  opening = "ad: a\nheadline: Free\nsmall print: terms\ntext: x\n# Offers"
  expect complaint(parsed, "{opening}{line_break}when: free")
    == "5: this comment has an unusual line break in it. Start a new line instead"
  expect complaint(parsed, "{opening}\tand prices{line_break}\nwhen: free") == "accepted"
}
