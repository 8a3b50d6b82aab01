// Runs with --brand.
import server/scenarios { CommandResult }
import /src/main {
  expect_in_proof, expect_upload, exported, just_product, one_ad, outputs, refused, run_campaign,
  sofas, terms, warning, with_inputs, write_layout,
}

const town_or_not = "ad: spring\nheadline: \{product} in \{town}\nor: \{product}"

fn run_branded(
  name: Str,
  copy_lines: Str,
  data_lines: Str = sofas,
  limits: Str = "search,30,90,60,1",
) -> CommandResult {
  run_campaign(copy_lines, data_lines, limits, options: "--brand \"{name}\"")
}

fn branded(summary: Str, count: Str) -> CommandResult {
  CommandResult { stdout: "{summary}\nBrand added to {count}.\n" }
}

test "--brand is added where there's room, and causes no fallback" with scenarios {
  with_inputs(() => {
    expect run_branded("Alder's", town_or_not, sofas, "a,22,90,60,1\nb,21,90,60,1\nc,11,90,60,1")
      == branded("3 ads exported, 1 with fallbacks. 0 ads withheld.", "1 ad")
    expect exported() == ["Sofas in Ely | Alder's|", "Sofas in Ely|", "Sofas|"]
  })
}

test "the proof sheet shows the brand on an exported ad, and not a withheld one" with scenarios {
  with_inputs(() => {
    ad = "{town_or_not}\nheadline: Handmade\ndescription: Since \{year}."
    rows = "town,product,year\nBury St Edmunds,Sofas,1920\nBury St Edmunds,Beds,"
    summary = "1 ad exported, 1 with fallbacks. 1 ad withheld."
    expect run_branded("Alder's", ad, rows, "search,20,90,60,1")
      == CommandResult { ..branded(summary, "1 ad"), exit_code: 1 }
    expect exported() == ["Sofas | Alder's|Handmade|Since 1920.|"]
    expect_in_proof("{summary}\n\nWITHHELD\n")
    expect_in_proof("(data line 2)\n  Headline 1: Sofas | Alder's\n")
    expect_in_proof("(data line 3)\n  Headline 1: Beds\n")
  })
}

test "--brand isn't added to a first headline that has the name" with scenarios {
  with_inputs(() => {
    plain = "ad: plain\nheadline: \{product}\nheadline: Visit Alder's"
    expect run_branded("Alder's", "ad: named\nheadline: ALDER'S \{product}\n\n{plain}")
      == branded("2 ads exported, 0 with fallbacks. 0 ads withheld.", "1 ad")
    expect exported() == ["ALDER'S Sofas||", "Sofas | Alder's|Visit Alder's|"]

    expect run_branded("Ash", just_product, "town,product\nEly,Cashmere throws")
      == branded(one_ad, "0 ads")
    expect exported() == ["Cashmere throws|"]
  })
}

test "--brand isn't said twice over the form of an apostrophe" with scenarios {
  with_inputs(() => {
    ad = "{just_product}\nheadline: Sofas | Alder’s"
    rows = "town,product\nEly,Alder’s Sofas\nEly,Sofas\nEly,Beds"
    expect run_branded("Alder's", ad, rows)
      == branded("3 ads exported, 0 with fallbacks. 0 ads withheld.", "1 ad")
    expect exported()
      == ["Alder’s Sofas", "Sofas", "Beds | Alder's"].map(first => "{first}|Sofas | Alder’s|")
  })
}

test "--brand isn't added to a first headline that has the name with other accents" with scenarios {
  with_inputs(() => {
    rows = "İzmir,İSTİKBAL KÖŞE\nİzmir,ISTIKBAL KOSE\nİzmir,ıstıkbal köşe\nİzmir,Koltuk"
    expect run_branded("İstikbal Köşe", just_product, "town,product\n{rows}")
      == branded("4 ads exported, 0 with fallbacks. 0 ads withheld.", "1 ad")
    expect exported()
      == ["İSTİKBAL KÖŞE|", "ISTIKBAL KOSE|", "ıstıkbal köşe|", "Koltuk | İstikbal Köşe|"]

    expect run_branded("Κωτσόβολος", just_product, "town,product\nΑθήνα,ΚΩΤΣΟΒΟΛΟΣ")
      == branded(one_ad, "0 ads")
    expect exported() == ["ΚΩΤΣΟΒΟΛΟΣ|"]
  })
}

test "--brand is counted as the placement counts" with scenarios {
  with_inputs(() => {
    limits = "narrow,10,90,60,1\ntight,16,90,60,2\nroomy,17,90,60,2"
    expect run_branded("山田家具", just_product, "town,product\n東京,ソファ", limits)
      == branded("3 ads exported, 0 with fallbacks. 0 ads withheld.", "2 ads")
    expect exported() == ["ソファ | 山田家具|", "ソファ|", "ソファ | 山田家具|"]
  })
}

test "--brand works with --only and --layout" with scenarios {
  with_inputs(() => {
    notice = "small print: sale\ntext: Ends 1 May.\nwhen: half price"
    ad = "ad: spring\ndescription: Made by hand.\nheadline: Half price \{product}"
    limits = "search,29,90,60,1\nbanner,40,90,60,1"
    write_layout("Title,\{headline 1}\nBody,\{description 1}")
    options = `--only search --layout layout.csv --brand "  Alder [UK] "`
    expect run_campaign("{notice}\n\n{ad}", sofas, limits, options) == branded(one_ad, "1 ad")
    expect_upload([`"Title","Body"`, `"Half price Sofas | Alder [UK]","Made by hand. Ends 1 May."`])
  })
}

test "--brand leaves off a name with an offer, and changes no warning" with scenarios {
  with_inputs(() => {
    expect run_branded("Freeman", "{terms}\nwhen: free\n{just_product}")
      == CommandResult { ..branded(one_ad, "0 ads"), stderr: warning(3, "free") }
    expect exported() == ["Sofas|"]
  })
}

test "a mistake in --brand is reported, and nothing is written" with scenarios {
  (name, flaw) = each(
    ("", "is blank"),
    (" ", "is blank"),
    (`Alder's {town}`, "contains a brace"),
    ("Alder\tUK", "contains a line break or another control character"),
  )

  with_inputs(() => {
    expect run_branded(name, just_product) == refused("--brand: the name {flaw}")
    expect outputs() == (none, none)
  })
}

test "--brand adds a name with an offer to just the ads with its small print" with scenarios {
  with_inputs(() => {
    expect run_branded(
      "Freeman's",
      "{terms}\nwhen: free\n{just_product}",
      "town,product\nEly,Free beds\nEly,Sofas",
    ) == branded("2 ads exported, 0 with fallbacks. 0 ads withheld.", "1 ad")
    expect exported() == ["Free beds | Freeman's|Terms apply.", "Sofas|"]
  })
}
