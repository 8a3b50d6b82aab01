// Runs with --layout.
import server/scenarios { CommandResult, read_file, run_command, write_file }
import /src/main {
  command, expect_in_proof, expect_upload, outputs, refused, sale, warning, with_inputs,
  write_layout, write_limits,
}

const layout_command = "{command} --layout layout.csv"
const uncarried = "Description 1 couldn't carry the small print"

const spring = """
  ad: spring
  headline: Half price \{product}
  or: \{product} in \{town}
  description: Made by hand in \{town}.
  or: Made by hand.
  """

const platform_layout = """
  Campaign,\{ad} - \{placement}
  Title,\{headline 1}
  Body,\{description 1}
  Final URL,\{url}?src=ads
  """

// The first description needs 32 with its small print, and the second needs 25.
fn with_platform(scene: fn()) {
  with_inputs(() => {
    write_file("copy.txt", "{sale}\n\n{spring}\n")
    write_file("data.csv", "town,product,ends,url\nEly,Sofas,1 May,/sofas\n")
    write_limits("a,30,32,60,1\nb,30,31,60,1\nc,30,25,60,1\nd,30,24,60,1\n")
    write_layout(platform_layout)
    scene()
  })
}

test "a layout with no column for small print has it in Description 1" with scenarios {
  with_platform(() => {
    expect run_command(layout_command)
      == CommandResult { stdout: "4 ads exported, 3 with fallbacks. 0 ads withheld.\n" }
    expect_upload([
      `"Campaign","Title","Body","Final URL"`,
      `"spring - a","Half price Sofas","Made by hand in Ely. Ends 1 May.","/sofas?src=ads"`,
      `"spring - b","Half price Sofas","Made by hand. Ends 1 May.","/sofas?src=ads"`,
      `"spring - c","Half price Sofas","Made by hand. Ends 1 May.","/sofas?src=ads"`,
      `"spring - d","Sofas in Ely","Made by hand in Ely.","/sofas?src=ads"`,
    ])

    expect_in_proof("""
        Description 1: Made by hand. Ends 1 May.
          not "Made by hand in Ely.": {uncarried}: together they'd come to 32, and the limit is 31
      """)
    expect_in_proof("not \"Half price Sofas\": {uncarried}: none of its wordings would fit\n")
  })
}

test "a layout with a column for small print keeps it out of the description" with scenarios {
  with_platform(() => {
    write_layout("{platform_layout}\nTerms,\{Small Print}")
    expect run_command(layout_command)
      == CommandResult { stdout: "4 ads exported, 0 with fallbacks. 0 ads withheld.\n" }
    cells = `"Half price Sofas","Made by hand in Ely.","/sofas?src=ads","Ends 1 May."`
    expect_upload([
      `"Campaign","Title","Body","Final URL","Terms"`,
      `"spring - a",` + cells,
      `"spring - b",` + cells,
      `"spring - c",` + cells,
      `"spring - d",` + cells,
    ])
  })
}

test "a layout needs columns only for the ads that the run covers" with scenarios {
  with_platform(() => {
    poster = "ad: poster\nplacements: a\nheadline: One\nheadline: Two\nheadline: Three"
    write_file("copy.txt", "{sale}\n\n{spring}\n\n{poster}\n")
    write_layout("H1,\{headline 1}\nH2,\{headline 2}\nD1,\{description 1}\nStatus,")
    expect run_command("{layout_command} --only B")
      == CommandResult { stdout: "1 ad exported, 1 with fallbacks. 0 ads withheld.\n" }
    expect_upload([
      `"H1","H2","D1","Status"`,
      `"Half price Sofas","","Made by hand. Ends 1 May.",""`,
    ])

    expect run_command(layout_command + each("", " --only a"))
      == refused(`layout.csv:1: the ad "poster" needs a column for {headline 3}`)
  })
}

test "a row that can't fill the layout is withheld, and the proof sheet says why" with scenarios {
  with_platform(() => {
    rows = "Ely,Sofas,1 May,/sofas\nDiss,Sofas,1 May,\nEye,Sofas,1 May,#N/A\n"
    write_file("data.csv", "town,product,ends,url\n{rows}")
    write_limits("search,30,90,60,1\n")
    summary = "1 ad exported, 0 with fallbacks. 2 ads withheld.\n"
    expect run_command(layout_command) == CommandResult { exit_code: 1, stdout: summary }
    expect_upload([
      `"Campaign","Title","Body","Final URL"`,
      `"spring - search","Half price Sofas","Made by hand in Ely. Ends 1 May.","/sofas?src=ads"`,
    ])

    expect read_file("out/proof.txt") == """
      {summary}
      WITHHELD

      spring / search / Diss / Sofas (data line 3)
        Final URL can't be filled: \{url} is blank

      spring / search / Eye / Sofas (data line 4)
        Final URL can't be filled: \{url} is a spreadsheet error

      """
  })
}

test "a withheld row is searched for the warnings, and the layout's text isn't" with scenarios {
  with_platform(() => {
    write_file("copy.txt", "{sale}\nwhen: free\n{spring}")
    write_file("data.csv", "town,product,ends,url\nEly,Sofas,1 May,\n")
    write_layout("{platform_layout}\nCallout,Free fitting")
    expect run_command(layout_command).stderr == warning(4, "free")
  })
}

test "an offer gives way if the description is chosen or missing" with scenarios {
  with_platform(() => {
    write_file(
      "copy.txt",
      """
        {sale}

        ad: late
        description: Made by hand in \{town}.
        or: Made by hand.
        headline: Half price \{product}
        or: \{product}

        ad: bare
        headline: Half price \{product}
        or: \{product}

        ad: stuck
        headline: Half price \{product}
        description: Made by hand in \{town}.
        """,
    )
    write_limits("search,30,31,60,1\n")
    write_layout("Ad,\{ad}\nTitle,\{headline 1}\nBody,\{description 1}")
    summary = "2 ads exported, 2 with fallbacks. 1 ad withheld.\n"
    expect run_command(layout_command) == CommandResult { exit_code: 1, stdout: summary }
    expect_upload([
      `"Ad","Title","Body"`,
      `"late","Sofas","Made by hand in Ely."`,
      `"bare","Sofas",""`,
    ])
    expect_in_proof("not \"Half price Sofas\": {uncarried}: the ad has no description\n")
  })
}

test "small print inside a description is counted as the placement counts" with scenarios {
  with_platform(() => {
    notices = "small print: sale\ntext: 本日限り\nwhen: 半額\nsmall print: delivery\ntext: 離島除く"
    ad = "ad: spring\nheadline: 半額\{product}\nor: \{product}\ndescription: 送料無料"
    write_file("copy.txt", "{notices}\nwhen: 無料\n{ad}")
    write_file("data.csv", "town,product\n東京,ソファ\n")
    write_limits("narrow,30,25,60,1\nwide,30,25,60,2\n")
    write_layout("Where,\{placement}\nTitle,\{headline 1}\nBody,\{description 1}")
    expect run_command(layout_command)
      == CommandResult { stdout: "2 ads exported, 1 with fallbacks. 0 ads withheld.\n" }
    expect_upload([
      `"Where","Title","Body"`,
      `"narrow","半額ソファ","送料無料 本日限り 離島除く"`,
      `"wide","ソファ","送料無料 離島除く"`,
    ])
  })
}

test "a mistake in the layout is reported with its line, and nothing is written" with scenarios {
  with_platform(() => {
    write_layout("Title,\{headline 1}\nFinal URL,\{url}")
    expect run_command(layout_command)
      == refused(`layout.csv:1: the ad "spring" needs a column for {description 1}`)
    write_layout("Body,\{description 1}\nTitle,\{headline 1} | Alder")
    expect run_command(layout_command)
      == refused(`layout.csv:3: {headline 1} can't share its value with anything`)
    expect outputs() == (none, none)
  })
}

test "the layout is never overwritten" with scenarios {
  with_platform(() => {
    write_file("out/upload.csv", "heading,value\n{platform_layout}")
    expect run_command("{command} --layout out/upload.csv")
      == refused("out/upload.csv would be overwritten. Choose another --out")
  })
}
