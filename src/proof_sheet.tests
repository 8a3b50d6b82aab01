import ./deck
import ./expand
import ./layout
import ./tables

fn proof_for(copy_text: Str, rows: Str) -> Text {
  client = tables.parse_client_data("town,product,price\n{rows}")
  limits = tables.parse_placements("placement,headline,description,small print,wide\nfeed,8,20,9,2")
  copy_deck = deck.parse(copy_text, client.columns, limits)
  expansion = expand.all(copy_deck, client.listings, layout.standard(copy_deck))
  expansion.proof_sheet.written().utf8_lossy()
}

test "an ad that has all its first choices is only counted" {
  expect proof_for("ad: a\nheadline: Sale\nor: Now", "Ely,Sofas,")
    == "1 ad exported, 0 with fallbacks. 0 ads withheld.\n"
}

test "each wording that was passed over has its reason, and withheld ads come first" {
  copy_text = """
    small print: was
    text: Was \{price}.
    small print: long
    text: Subject to status.
    small print: short
    text: T&Cs.

    ad: spring
    headline: \{town}
    or: Nearby
    description: From \{price}
    or: Half price [was]
    or: Pay later [long]
    or: Pay later [short]
    headline: NEARBY
    or: \{product}
    """

  expect proof_for(copy_text, "さいたま市,Beds,\nPeterborough,Wardrobes,£5") == """
    1 ad exported, 1 with fallbacks. 1 ad withheld.

    WITHHELD

    spring / feed / Peterborough / Wardrobes (data line 3)
      Headline 1: Nearby
        not "Peterborough": its length is 12, and the limit is 8
      Description 1: From £5
      Headline 2 has no wording that fits
        not "NEARBY": it repeats an earlier headline
        not "Wardrobes": its length is 9, and the limit is 8

    EXPORTED WITH FALLBACKS

    spring / feed / さいたま市 / Beds (data line 2)
      Headline 1: Nearby
        not "さいたま市": its length is 10, and the limit is 8
      Description 1: Pay later
        not "From \{price}": \{price} is blank
        not "Half price": in its small print [was], \{price} is blank
        not "Pay later": the small print would come to 18, and the limit is 9
      Headline 2: Beds
        not "NEARBY": it repeats an earlier headline
      Small print: T&Cs.

    """
}
