// How the inputs and the command line are read, and their mistakes reported.
import server/scenarios { CommandResult, read_file, run_command, write_file }
import /src/main {
  banner, command, data_text, expect_in_proof, exported, just_product, outputs, refused,
  run_campaign, sale, sofas, with_inputs, write_layout,
}

test "bad input is reported with its place, and nothing is written" with scenarios {
  with_inputs(() => {
    write_file("copy.txt", "ad: a\nheadline: In \{twon}")
    expect run_command(command) == refused(`copy.txt:2: the data table has no column for {twon}`)
    write_file("limits.csv", "placement\nsearch")
    expect run_command(command) == refused(`limits.csv:1: there's no column named "headline"`)
    write_file("data.csv", [0xa3])
    expect run_command(command) == refused("data.csv: it isn't UTF-8 text")
    expect run_command("copy.txt --data x --limits limits.csv --out out")
      == refused("x: no such file or folder")
    expect outputs() == (none, none)
  })
}

test "an option that's given twice is a mistake, and nothing is written" with scenarios {
  (name, more) = each(
    ("--data", "--data south.csv"),
    ("--data", "--data data.csv"),
    ("--limits", "--limits=limits.csv"),
    ("--out", "--out out"),
    ("--only", "--only search --only banner"),
    ("--layout", "--layout layout.csv --layout layout.csv"),
    ("--brand", "--brand Ash --brand=Ash"),
  )

  with_inputs(() => {
    write_file("south.csv", "town,product\nBath,Rugs")
    write_layout(`Title,{headline 1}`)
    result = run_campaign(just_product, sofas, "search,30,90,60,2\nbanner,23,45,0,1", options: more)
    expect result.exit_code == 2 and result.stdout == ""
    expect result.stderr.contains("{name} was given twice")
    expect outputs() == (none, none)
  })
}

test "the inputs are read however an editor or a spreadsheet saved them" with scenarios {
  with_inputs(() => {
    write_file(
      "copy.txt",
      "# Spring\r\nAD: a\r\n  Headline: \{product} \{PRICE}\r\n  Or: \{product}\r\n",
    )
    write_file(
      "data.csv",
      "\u{feff}Product;TOWN;Price\r\n\r\n Sofas ;Ely;\"£1,099\"\r\n;;\r\nSofas;Ely;£5\r\n",
    )
    write_file(
      "limits.csv",
      "placement\theadline\tdescription\tsmall print\twide\na\t12\t90\t0\t1\nb\t11\t90\t0\t1\n",
    )
    expect run_command(command)
      == CommandResult { stdout: "4 ads exported, 1 with fallbacks. 0 ads withheld.\n" }
    expect exported() == ["Sofas £1,099|", "Sofas|", "Sofas £5|", "Sofas £5|"]
  })
}

test "a second header in the data is a mistake, and nothing is written" with scenarios {
  with_inputs(() => {
    expect run_campaign(just_product, "{sofas}\nproduct,town\nBeds,Diss")
      == refused("data.csv:3: this row is another header. Keep only the first")
    expect outputs() == (none, none)
  })
}

test "a spreadsheet error has no value, and the proof sheet says so" with scenarios {
  with_inputs(() => {
    rows = "Ely,Sofas,#N/A\nEly,Beds, #DIV/0! \nEly,Rugs,£5\nEly,Lamps,#1 for value"
    expect run_campaign(
      "ad: a\nheadline: \{product} \{price}\nor: \{product}",
      "town,product,price\n{rows}",
    ) == CommandResult { stdout: "4 ads exported, 2 with fallbacks. 0 ads withheld.\n" }

    expect exported() == ["Sofas|", "Beds|", "Rugs £5|", "Lamps #1 for value|"]
    expect read_file("out/proof.txt") is some(sheet)
      and sheet.count(`not "{product} {price}": {price} is a spreadsheet error`) == 2
  })
}

test "an offer is withheld if its small print would have a spreadsheet error" with scenarios {
  with_inputs(() => {
    summary = "1 ad exported, 0 with fallbacks. 1 ad withheld.\n"
    expect run_campaign(
      "{sale}\nad: a\nheadline: Half-price \{product}",
      "town,product,ends\nEly,Sofas,1 May\nDiss,Sofas,#REF!",
      banner(room: 60),
    ) == CommandResult { exit_code: 1, stdout: summary }

    expect exported() == ["Half-price Sofas|Ends 1 May."]
    expect_in_proof(`in its small print [sale], {ends} is a spreadsheet error`)
  })
}

test "a spreadsheet error as a town or a product is a mistake" with scenarios {
  (row, column) = each(("#N/A,Beds", "town"), ("Diss,#NAME?", "product"))
  with_inputs(() => {
    expect run_campaign("ad: a\nheadline: \{product}", "{sofas}\n{row}")
      == refused("data.csv:3: the {column} is a spreadsheet error")
    expect outputs() == (none, none)
  })
}

test "only the client's data is searched for spreadsheet errors" with scenarios {
  with_inputs(() => {
    copy_lines = "small print: #NUM!\ntext: #NUM!\nad: #N/A\nheadline: #N/A [#NUM!]"
    expect run_campaign(copy_lines, data_text, "#REF!,30,45,9,1").exit_code == 0
    expect exported() == ["#N/A|#NUM!", "#N/A|#NUM!"]
  })
}
