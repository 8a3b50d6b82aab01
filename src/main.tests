// Runs the real main on a simulated machine. This file has the helpers for that, and the tests of
// one whole campaign. end_to_end/ has a file of tests for each other topic.
import csv
import server/scenarios { CommandResult, read_file, run_command, write_file }

pub const command = "copy.txt --data data.csv --limits limits.csv --out out"

const copy_text = """
  small print: price
  text: \{town} only.

  ad: spring
  headline: \{product} in \{town}
  or: \{product}
  headline: From \{price} [price]
  or: \{product}
  or: Visit us

  ad: brand
  placements: search
  description: Made to "last", since 1920.
  headline: Alder's
  """

pub const data_text = "town,product,price\nEly,Sofas,£299\nPeterborough,Beds,\n"

pub const limits_rows = "search,15,30,20,2\nbanner,10,0,0,1"

pub const terms = "small print: terms\ntext: Terms apply."
pub const sale = "small print: sale\ntext: Ends \{ends}.\nwhen: half price"
pub const just_product = "ad: spring\nheadline: \{product}"
pub const sofas = "town,product\nEly,Sofas"
pub const one_ad = "1 ad exported, 0 with fallbacks. 0 ads withheld."

// A row of the limits, for a placement that has this much room for small print.
pub fn banner(room: Int) -> Text { "banner,30,45,{room},1" }

// Starts a machine where `command` reads copy_text, data_text and limits_rows.
pub fn with_inputs(scene: fn()) {
  scenarios.run(main, autostart: false, () => {
    write_file("copy.txt", copy_text)
    write_file("data.csv", data_text)
    write_limits(limits_rows)
    scene()
  })
}

pub fn write_limits(rows: Str) {
  write_file("limits.csv", "placement,headline,description,small print,wide\n{rows}")
}

pub fn write_layout(rows: Str) { write_file("layout.csv", "heading,value\n{rows}\n") }

// Replaces all three inputs, and runs the program on them.
pub fn run_campaign(
  copy_lines: Str,
  data_lines: Str = sofas,
  limits: Str = banner(room: 0),
  options: Str = "",
  out: Str = "out",
) -> CommandResult {
  write_file("copy.txt", copy_lines)
  write_file("data.csv", data_lines)
  write_limits(limits)
  run_command("copy.txt --data data.csv --limits limits.csv --out {out} {options}")
}

pub fn refused(message: Str) -> CommandResult {
  CommandResult { exit_code: 2, stderr: "adcopy: {message}\n" }
}

pub fn warning(line: Int, phrase: Str) -> Text {
  "adcopy: copy.txt:{line}: warning: nothing matches when: {phrase}\n"
}

pub fn outputs(folder: Str = "out") -> (Text?, Text?) {
  (read_file("{folder}/upload.csv"), read_file("{folder}/proof.txt"))
}

// The exported rows, from the first headline on, with a | between cells.
pub fn exported() -> List<Text> {
  upload = read_file("out/upload.csv") else panic("nothing was exported")
  csv.rows(upload, ',')[1..].map(row => row[4..].join("|"))
}

pub fn expect_upload(rows: [Str]) {
  expect read_file("out/upload.csv") == rows.join("\r\n") + "\r\n"
}

pub fn expect_in_proof(text: Str) {
  expect read_file("out/proof.txt") is some(sheet) and sheet.contains(text)
}

const expected_upload = """
  "Ad","Placement","Town","Product","Headline 1","Headline 2","Description 1","Small print"\r
  "spring","search","Ely","Sofas","Sofas in Ely","From £299","","Ely only."\r
  "spring","banner","Ely","Sofas","Sofas","Visit us","",""\r
  "spring","search","Peterborough","Beds","Beds","Visit us","",""\r
  "spring","banner","Peterborough","Beds","Beds","Visit us","",""\r
  "brand","search","Ely","Sofas","Alder's","","Made to ""last"", since 1920.",""\r
  "brand","search","Peterborough","Beds","Alder's","","Made to ""last"", since 1920.",""\r

  """

test "every ad is made for every listing and placement" with scenarios {
  with_inputs(() => {
    summary = "6 ads exported, 3 with fallbacks. 0 ads withheld.\n"
    expect run_command(command) == CommandResult { stdout: summary }
    expect read_file("out/proof.txt") is some(sheet) and sheet.starts_with(summary)
    expect read_file("out/upload.csv") == expected_upload
  })
}

test "an ad that can't be made is withheld, and the rest are exported" with scenarios {
  with_inputs(() => {
    write_file("data.csv", "{data_text}Ely,Chests of drawers,£99\n")
    summary = "7 ads exported, 3 with fallbacks. 2 ads withheld.\n"
    expect run_command(command) == CommandResult { exit_code: 1, stdout: summary }
    row =
      `"brand","search","Ely","Chests of drawers","Alder's","","Made to ""last"", since 1920.",""`
    expect read_file("out/upload.csv") == "{expected_upload}{row}\r\n"
  })
}

test "--only makes and counts one placement's ads, under the same columns" with scenarios {
  name = each("banner", "BANNER")
  with_inputs(() => {
    summary = "2 ads exported, 2 with fallbacks. 0 ads withheld.\n"
    expect run_command("{command} --only {name}") == CommandResult { stdout: summary }
    expect read_file("out/upload.csv")
      == expected_upload.lines().filter(row => not row.contains("search")).join("\r\n") + "\r\n"
    expect read_file("out/proof.txt") is some(sheet) and not sheet.contains("search")
  })
}

test "--only needs a placement that's in the limits" with scenarios {
  with_inputs(() => {
    expect run_command("{command} --only feed")
      == refused(`--only: limits.csv has no placement named "feed"`)
    expect outputs() == (none, none)
  })
}

test "--only gives the same warnings, even if it leaves no ad" with scenarios {
  with_inputs(() => {
    ad = "ad: a\nplacements: search\nheadline: Free beds"
    write_file("copy.txt", "{terms}\nwhen: free\nwhen: sale\n{ad}")
    expect run_command("{command} --only banner") == CommandResult {
      stdout: "0 ads exported, 0 with fallbacks. 0 ads withheld.\n",
      stderr: warning(4, "sale"),
    }

    expect exported().is_empty()
  })
}
