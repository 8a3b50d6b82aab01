import unicode
import ./ad { Candidates }
import ./export { exported_text }
import ./helpers { draft_in, notice_of }
import ./placement { Placement }
import ./template { Cells, Flaw }

const search = Placement { name: "search", wide: 2, headline: 30, description: 0, small_print: 60 }

// The ad's headlines as they're exported, and then its small print.
fn branded(name: Str, headlines: [Str], placement: Placement = search) -> List<Text> {
  notices = [
    notice_of("terms", "Terms apply.", ["free"]),
    notice_of("sale", `Ends {ends}.`, ["sale"]),
    notice_of("local", "One store.", [`{town} only`]),
    notice_of("beds", "Beds only.", ["beds | 0%"]),
  ]

  cells: Cells = Map.of_pairs([("town", :value("Ely")), ("ends", :unusable(:blank))])
  row = RowContext(notices, cells)
  fields = headlines.map(text => Candidates { kind: :headline, drafts: [draft_in(row, text)] })
  :complete(plain) = ad.compose(fields, placement, :own_column) else panic("the ad is withheld")
  var made = plain
  read(name).add_to(edit made, row)
  texts = List.filled_by(made.lines.size, at => exported_text(made, at))
  texts + made.small_print.map(text => "{text}")
}

test "only the first headline gets the name, trimmed and otherwise as written" {
  expect branded("\u{3000}ALDER  [UK] ", ["Sofas", "Beds"]) == ["Sofas | ALDER  [UK]", "Beds"]
}

test "the name is added whole or not at all, as the placement counts" {
  expect branded("山田", ["Beds"], Placement { ..search, headline: 11 }) == ["Beds | 山田"]
  expect branded("山田", ["Beds"], Placement { ..search, headline: 10 }) == ["Beds"]
  expect branded("山田", ["Beds"], Placement { ..search, headline: 9, wide: 1 }) == ["Beds | 山田"]
}

test "a first headline that has the name, in any case or form, is left as it is" {
  (name, headline) = each(
    ("Ash", "CASHMERE"),
    ("Weiß", "WEISS sofas"),
    ("ÉLAN", "e\u{301}lan sofas"),
    ("Ash Co", "Ａｓｈ\u{a0}Ｃｏ"),
  )

  expect branded(name, [headline]) == [headline]
}

test "an accent doesn't make another name, and a later headline may have the name" {
  expect branded("Elan", ["Élan", "Visit Elan"]) == ["Élan", "Visit Elan"]
  expect branded("Elan", ["Sofas", "Visit Elan"]) == ["Sofas | Elan", "Visit Elan"]
}

fn without_accents(text: Str) -> Text {
  unicode.nfd(text).chars.filter(c => not (0x300 <= Int(c) <= 0x36f)).map(c => "{c}").join("")
}

test "no letter hides the name by its case or its accents" {
  set_time_limit(120s)
  for code in 0..0x20000 {  // No later letter has a case or an accent.
    c = Char.of(u32(code)) else continue
    if not unicode.is_letter(c) { continue }
    name = "<{c}>"
    for cased in [name, unicode.upper(name), unicode.lower(name)] {
      for variant in [cased, without_accents(cased)] {
        if unicode.nfc(variant) == name { continue }
        expect branded(name, [variant]) == [variant]
        expect branded(variant, [name]) == [name]
      }
    }
  }
}

test "a Korean letter that stands alone doesn't hide the name before it" {
  expect branded("무료", ["배송 무료ㄳ"]) == ["배송 무료ㄳ"]
}

test "spaces, hyphens and marks that aren't accents make another name" {
  (name, headline) = each(
    ("Ash Co", "Ash-Co"),
    ("Ash Co", "AshCo"),
    ("A&B", "A & B"),
    ("Ash-Co", "Ash–Co"),
    ("ハ", "パ"),
    ("무료", "무룡"),
    ("\u{301}", "Sofas"),
  )

  expect branded(name, [headline]) == ["{headline} | {name}"]
}

test "a name counts even in the middle of a number" { expect branded("3M", ["13m"]) == ["13m"] }

test "an accent still tells the branded headline from a later one" {
  expect branded("Élan", ["Sofas", "Sofas | Elan"]) == ["Sofas | Élan", "Sofas | Elan"]
}

test "the name never makes two headlines the same" {
  later = each("Sofas | Ash", "SOFAS  ｜ ash")
  expect branded("Ash", ["Sofas", "Beds", later]) == ["Sofas", "Beds", later]
  expect branded("Ash", ["Sofas", "Sofas|Ash"]) == ["Sofas | Ash", "Sofas|Ash"]
}

test "the name never brings in an offer without its small print" {
  name = each("Freeman", "FRÉE & Co", "Sale Barn", "Ely-Only", "0% Ltd")
  expect branded(name, ["Beds"]) == ["Beds"]
}

test "a name with an offer is added if the ad has that small print already" {
  expect branded("Freeman", ["Free beds"]) == ["Free beds | Freeman", "Terms apply."]
  expect branded("Freeman", ["Beds", "Free"]) == ["Beds | Freeman", "Free", "Terms apply."]
  expect branded("Freeman", ["Ely only"]) == ["Ely only", "One store."]
}

test "a name can't be blank, or have a brace or a control character" {
  expect read(each("", " ", "\u{200b}")) fails Flaw.blank
  expect read(each(`{town}`, "a}", "\u{ff5b}a")) fails Flaw.brace
  expect read(each("a\tb", "a\nb", "a\u{7f}")) fails Flaw.control
}
