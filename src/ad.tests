import ./export { exported_text }
import ./helpers { draft_in, notice_of }
import ./wording { RowContext }

const search = Placement { name: "search", wide: 2, headline: 6, description: 12, small_print: 9 }

fn ready(text: Str, small_print: [Str] = []) -> Draft {
  notices = small_print.map(words => notice_of(words, words))
  draft_in(RowContext(notices, Map()), text, tags: notices.map(notice => notice.name))
}

fn headline(drafts: List<Draft>) -> Candidates { Candidates { kind: :headline, drafts } }
fn description(drafts: List<Draft>) -> Candidates { Candidates { kind: :description, drafts } }

// The ad's lines and then its small print, which is marked with *.
fn chosen(fields: [Candidates], placement: Placement = search) -> Text {
  :complete(ad) = compose(fields, placement, :own_column) else return "withheld"
  (ad.lines.map(line => "{line.wording.text}") + ad.small_print.map(text => "*{text}")).join("|")
}

test "the earliest draft that fits wins, even over one that uses more of the room" {
  expect chosen([headline([ready("1234567"), ready("12"), ready("123456")])]) == "12"
  expect chosen([headline([ready("123456"), ready("12")])]) == "123456"
  expect chosen([description([ready("1234567"), ready("12")])]) == "1234567"
}

test "the choice depends on how wide characters count" {
  fields = [headline([ready("東京特価"), ready("特価")])]
  expect chosen(fields) == "特価"
  expect chosen(fields, Placement { ..search, wide: 1 }) == "東京特価"
}

test "a headline can't repeat another, but may repeat a description" {
  sale = [ready("SALE"), ready("Hurry")]
  expect chosen([headline([ready("Sale")]), headline([ready("Now")]), headline(sale)])
    == "Sale|Now|Hurry"
  expect chosen([description(sale), headline(sale), description(sale)]) == "SALE|SALE|SALE"
}

test "an earlier field doesn't give way to a later one" {
  expect chosen([headline([ready("Sale"), ready("Now")]), headline([ready("Sale")])]) == "withheld"
}

test "small print is attached once, and only for what was chosen" {
  expect chosen([
    headline([ready("Far too long", ["Gone."]), ready("0% APR", ["Over 18s."])]),
    description([ready("Pay later", ["Over 18s."])]),
  ]) == "0% APR|Pay later|*Over 18s."
}

test "an offer is passed over if there's no room left for its small print" {
  fields = [
    headline([ready("Free", ["Ends"]), ready("Sofas")]),
    description([ready("Half price", ["T&Cs"]), ready("Visit us")]),
  ]

  expect chosen(fields) == "Free|Half price|*Ends|*T&Cs"
  expect chosen(fields, Placement { ..search, small_print: 8 }) == "Free|Visit us|*Ends"
  expect chosen(fields, Placement { ..search, small_print: 0 }) == "Sofas|Visit us"
}

test "a withheld ad says what stopped each draft" {
  blank = Unfilled { slot: "price", flaw: :blank }
  stuck = headline([
    :unfilled(blank),
    :unfilled_notice("sale", blank),
    ready("1234567"),
    ready("Sale"),
    ready("Free", ["1234567890"]),
  ])

  :withheld(ad, obstacles) = compose([headline([ready("Sale")]), stuck], search, :own_column)
    else panic("the ad is complete")

  expect ad.lines.size == 1
  expect obstacles == [
    :unfilled(blank),
    :unfilled_notice("sale", blank),
    :too_long("1234567", 7),
    :repeated_headline("Sale"),
    :small_print_too_long("Free", 10),
  ]
}

// The ad's lines as they're exported, with its small print inside Description 1.
fn carried(fields: [Candidates], placement: Placement = search) -> Text {
  :complete(ad) = compose(fields, placement, :in_description) else return "withheld"
  List.filled_by(ad.lines.size, at => exported_text(ad, at)).join("|")
}

test "Description 1 carries all the small print in order, and has no space without any" {
  expect carried([
    headline([ready("Free", ["A."])]),
    description([ready("Go", ["B.", "A."])]),
    description([ready("Now", ["C."])]),
  ]) == "Free|Go A. B. C.|Now"

  expect carried([headline([ready("Sofas")]), description([ready("123456789012")])])
    == "Sofas|123456789012"
}

test "Description 1 falls back to make room for an earlier offer's small print" {
  fields = [
    headline([ready("Free", ["Ends"]), ready("Sofas")]),
    description([ready("12345678"), ready("1234567")]),
  ]

  expect carried(fields, Placement { ..search, description: 13 }) == "Free|12345678 Ends"
  expect carried(fields) == "Free|1234567 Ends"
  expect carried(fields, Placement { ..search, description: 11 }) == "Sofas|12345678"
  expect carried(fields, Placement { ..search, small_print: 3 }) == "Sofas|12345678"
}

test "a later offer gives way to the Description 1 that's already chosen" {
  first = description([ready("12345678"), ready("1")])
  offer = [ready("Free", ["Ends"]), ready("Sofas")]
  expect carried([first, headline(offer)]) == "12345678|Sofas"
  expect carried([first, description(offer)]) == "12345678|Sofas"
  expect carried([first, headline([ready("Free", ["Ends"])])]) == "withheld"
}

test "a Description 1 that's still to come is counted with its own small print" {
  offer = headline([ready("Free", ["Ends"]), ready("Sofas")])
  expect carried([offer, description([ready("123", ["T&Cs"])])]) == "Sofas|123 T&Cs"
  expect carried([offer, description([ready("12", ["T&Cs"])])]) == "Free|12 Ends T&Cs"
  expect carried([offer, description([ready("1234567", ["Ends"])])]) == "Free|1234567 Ends"
  expect carried([offer, description([ready("1", ["Terms"])])]) == "Sofas|1 Terms"

  blank = Draft.unfilled(Unfilled { slot: "price", flaw: :blank })
  expect carried([offer, description([blank, ready("12345678")])]) == "Sofas|12345678"
}

test "only Description 1 can carry small print" {
  offer = headline([ready("Free", ["Ends"]), ready("Sofas")])
  expect carried([offer]) == "Sofas"
  expect carried([offer, description([ready("12345678")]), description([ready("1")])])
    == "Sofas|12345678|1"
}
