// Which headlines repeat each other.
import server/scenarios { CommandResult }
import /src/main { expect_in_proof, exported, run_campaign, with_inputs }

test "a hyphen or a missing space makes a different headline" with scenarios {
  with_inputs(() => {
    headlines = ["Half price", "Half-price", "Halfprice", "HALF  PRICE"].join("\nheadline: ")
    expect run_campaign("ad: a\nheadline: {headlines}\nor: Visit us")
      == CommandResult { stdout: "1 ad exported, 1 with fallbacks. 0 ads withheld.\n" }
    expect exported() == ["Half price|Half-price|Halfprice|Visit us|"]
  })
}

test "a fraction sign repeats a headline that has it typed out" with scenarios {
  with_inputs(() => {
    expect run_campaign("ad: a\nheadline: 1/2 price\nheadline: ½ price\nor: Shop now")
      == CommandResult { stdout: "1 ad exported, 1 with fallbacks. 0 ads withheld.\n" }
    expect exported() == ["1/2 price|Shop now|"]
  })
}

test "an ad is withheld if only a dot tells two of its headlines apart" with scenarios {
  with_inputs(() => {
    headlines = ["Réduction", "REDUCTION", "kış", "kiş", "−20%", "-20%"].join("\nheadline: ")
    expect run_campaign("ad: a\nheadline: {headlines}") == CommandResult {
      exit_code: 1,
      stdout: "0 ads exported, 0 with fallbacks. 1 ad withheld.\n",
    }

    expect exported().is_empty()
    expect_in_proof("Headline 4 has no wording that fits\n    not \"kiş\": it repeats")
  })
}

test "a headline repeats another whatever its apostrophes and its kinds of i" with scenarios {
  (first, second, shown) = each(
    ("İndirim", "İNDİRİM", "Shop now"),
    ("Kış", "KIŞ", "Shop now"),
    ("Alder's", "Alder’s", "Shop now"),
    ("Réduction", "REDUCTION", "REDUCTION"),
    ("Half price", "Half-price", "Half-price"),
    ("−20%", "-20%", "-20%"),
  )

  with_inputs(() => {
    copy_lines = "ad: a\nheadline: {first}\nheadline: {second}\nor: Shop now"
    expect run_campaign(copy_lines).exit_code == 0
    expect exported() == ["{first}|{shown}|"]
  })
}
