// Which offers get their small print.
import unicode
import server/scenarios { CommandResult }
import /src/main { banner, exported, one_ad, run_campaign, sofas, terms, warning, with_inputs }

fn run_offers(phrases: [Str], offers: [Str], room: Int = 0) -> CommandResult {
  triggers = phrases.map(phrase => "when: {phrase}\n").join("")
  run_campaign(
    "{terms}\n{triggers}ad: a\nheadline: \{offer}\nor: Visit us",
    "town,product,offer\n" + offers.map(offer => "Ely,Sofas,{offer}\n").join(""),
    banner(room),
  )
}

// Each offer goes out as it was typed, with its small print. With no room for that, it gives way.
fn expect_small_print(phrases: [Str], offers: [Str]) {
  expect run_offers(phrases, offers, room: 12).exit_code == 0
  expect exported() == offers.map(offer => "{offer}|Terms apply.")

  summary = "{offers.size} ads exported, {offers.size} with fallbacks. 0 ads withheld.\n"
  expect run_offers(phrases, offers) == CommandResult { stdout: summary }
  expect exported().all(row => row == "Visit us|")
}

// No offer needs room for small print, and each phrase is warned of.
fn expect_none_found(phrases: [Str], offers: [Str]) {
  var stderr = ""
  for at, phrase in phrases { stderr.add(warning(at + 3, phrase)) }
  stdout = "{offers.size.with_commas()} ads exported, 0 with fallbacks. 0 ads withheld.\n"
  expect run_offers(phrases, offers) == CommandResult { stdout, stderr }
}

test "an offer keeps its small print however it's spaced or hyphenated" with scenarios {
  with_inputs(() => {
    expect_small_print(["0% APR"], ["0%APR", "0 % APR", "0%-APR", "£299 0% APR", "£299 0%APR"])
    expect_small_print(
      ["half price", "cash back", "don't pay", "1-2 days", "-20%"],
      [
        "Half-price sofas",
        "Half – price",
        "Cashback",
        "Don’t pay till May",
        "In 1–2 days",
        "Now –20%",
      ],
    )
  })
}

test "an offer keeps its small print after a bullet, a footnote or a unit" with scenarios {
  with_inputs(() => {
    expect_small_print(
      ["0% APR", "50%OFF", "2980万円", "½ price"],
      ["①0% APR", "①50%OFF ②送料無料", "Sofas¹0% APR", "70㎡2980万円", "①½ price"],
    )
  })
}

test "an offer keeps its small print whatever its case or accents" with scenarios {
  with_inputs(() => {
    expect_small_print(
      ["indirim", "kış", "δωρεάν", "réduction", "cafe offert"],
      ["İndirim", "İNDİRİM", "KIŞ", "ΔΩΡΕΑΝ", "REDUCTION", "Café offert", "Cafe\u{301} offert"],
    )
  })
}

test "a minus sign counts as a hyphen in an offer" with scenarios {
  with_inputs(() => {
    phrases: [Str] = ["-20%", "−30%", "1-2 days", "0% APR"]
    offers: [Str] = ["−20%", "Now -30%", "In 1−2 days", "0.0% APR"]
    expect_small_print(phrases, offers)
    expect run_offers(phrases, offers + ["Now 20%", "Now 30%"])
      == CommandResult { stdout: "6 ads exported, 4 with fallbacks. 0 ads withheld.\n" }
  })
}

test "an offer keeps its small print however its fraction is written" with scenarios {
  phrase = each("1/2 price", "½ price", "1\u{2044}2 price")
  with_inputs(() => {
    offers: [Str] = ["½ price Sofas", "1\u{2044}2 price Beds", "1/2 price Sofas"]
    expect_small_print([phrase], offers)
    expect_none_found([phrase], ["¼ price Rugs", "11/2 price Cots"])
  })
}

test "a Korean offer keeps its small print before a letter that stands alone" with scenarios {
  with_inputs(() => {
    expect_small_print(["무료"], ["배송 무료ㄳ", "배송 무료ㄵ", "배송 무료ㄿ", "무료ㅋㅋ"])
    expect_none_found(["무료"], ["무룡 가구", "무룡 가구ㄳ", unicode.nfd("무룡 가구")])
  })
}

test "only accents are set aside in finding a phrase" with scenarios {
  with_inputs(() => {
    expect_none_found(["ハ", "하", "कम", "free"], ["パ", "한", "काम", "Golf réels"])
  })
}

test "other words and numbers aren't taken for an offer" with scenarios {
  with_inputs(() => {
    expect_none_found(
      ["0% APR", "free", "1-2 days", "-20%", "50% off"],
      ["10% APR", "10%APR", "Golf reels", "In 12 days", "Now 20%"],
    )
  })
}

test "each reading of a text finds its offer, and no other" with scenarios {
  with_inputs(() => {
    expect run_offers(
      ["0% APR", "große Rabatte", "ᾠδή", "무료", "ハ"],
      ["①0% APR", "GROSSE RABATTE", "ΩΔΗ", "ΩΙΔΗ", "ㅁㅜㄹㅛ", "ﾊﾟ", "１0% APR"],
    )
      == CommandResult {
        stdout: "7 ads exported, 5 with fallbacks. 0 ads withheld.\n",
        stderr: warning(7, "ハ"),
      }

    expect exported()[..5].all(row => row == "Visit us|")
    expect exported()[5..] == ["ﾊﾟ|", "１0% APR|"]
  })
}

test "phrases with slots follow each row, beside those that have none" with scenarios {
  with_inputs(() => {
    phrases = "when: free\nwhen: \{discount} off\nwhen: half price\nwhen: from \{price}"
    rows = """
      town,product,offer,discount,price
      Ely,Sofas,20% off,20%,£5
      Ely,Beds,20% off,,£5
      Ely,Rugs,From £5,10%,£5
      Ely,Cots,From £5,10%,£9
      Ely,Lamps,Free fitting,,#N/A
      Ely,Desks,Half price,,
      """

    expect run_campaign("{terms}\n{phrases}\nad: a\nheadline: \{offer}\nor: Visit us", rows)
      == CommandResult { stdout: "6 ads exported, 4 with fallbacks. 0 ads withheld.\n" }
    expect exported()
      == ["Visit us|", "20% off|", "Visit us|", "From £5|", "Visit us|", "Visit us|"]
  })
}

test "small print that's named twice takes its room once" with scenarios {
  with_inputs(() => {
    copy_lines = """
      small print: sale
      text: Ends 1 May.

      small print: stock
      text: While stocks last.

      ad: a
      headline: Sale [[new]] [sale]
      or: \{product}
      description: Hurry [stock] [SALE]
      or: Come in
      """

    expect run_campaign(copy_lines, sofas, "a,10,90,30,1\nb,10,90,29,1\nc,10,90,10,1")
      == CommandResult { stdout: "3 ads exported, 2 with fallbacks. 0 ads withheld.\n" }
    expect exported() == [
      "Sale [new]|Hurry|Ends 1 May. While stocks last.",
      "Sale [new]|Come in|Ends 1 May.",
      "Sofas|Come in|",
    ]
  })
}

// One very long phrase stands in for a deck's many, so that the difference is beyond doubt.
test "a phrase with no slot isn't read again for every row" with scenarios {
  with_inputs(() => {
    expect_none_found(["送料無料".repeat(50_000)], List.filled(10_000, "Sale"))
  })
}

test "a phrase with a slot isn't read again for every wording" with scenarios {
  with_inputs(() => {
    phrase = "\{town} {"送料無料".repeat(50_000)}"
    ad = "ad: a\nheadline: Sale{"\nor: Sale".repeat(10_000)}"
    expect run_campaign("{terms}\nwhen: {phrase}\n{ad}")
      == CommandResult { stdout: "{one_ad}\n", stderr: warning(3, phrase) }
  })
}
