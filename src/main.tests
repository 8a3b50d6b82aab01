// These tests run the real main on a simulated machine.
import server/scenarios { CommandResult, check_concurrent, read_file, run_command, write_file }

const command = "copy.txt --data data.csv --limits limits.csv --out out"

const copy_text = """
  small print: price
  text: \{town} only.

  ad: spring
  headline: \{product} in \{town}
  or: \{product}
  headline: From \{price} [price]
  or: \{product}
  or: Visit us

  ad: brand
  placements: search
  description: Made to "last", since 1920.
  headline: Alder's
  """

const data_text = "town,product,price\nEly,Sofas,£299\nPeterborough,Beds,\n"

const limits_text = """
  placement,headline,description,small print,wide
  search,15,30,20,2
  banner,10,0,0,1
  """

const expected_upload = """
  "Ad","Placement","Town","Product","Headline 1","Headline 2","Description 1","Small print"\r
  "spring","search","Ely","Sofas","Sofas in Ely","From £299","","Ely only."\r
  "spring","banner","Ely","Sofas","Sofas","Visit us","",""\r
  "spring","search","Peterborough","Beds","Beds","Visit us","",""\r
  "spring","banner","Peterborough","Beds","Beds","Visit us","",""\r
  "brand","search","Ely","Sofas","Alder's","","Made to ""last"", since 1920.",""\r
  "brand","search","Peterborough","Beds","Alder's","","Made to ""last"", since 1920.",""\r

  """

fn with_inputs(scene: fn()) {
  scenarios.run(
    main,
    autostart: false,
    files: [("copy.txt", copy_text), ("data.csv", data_text), ("limits.csv", limits_text)],
    scene,
  )
}

test "every ad is made for every listing and placement" with scenarios {
  with_inputs(() => {
    summary = "6 ads exported, 3 with fallbacks. 0 ads withheld.\n"
    expect run_command(command) == CommandResult { stdout: summary }
    expect read_file("out/proof.txt") is some(sheet) and sheet.starts_with(summary)
    expect read_file("out/upload.csv") == expected_upload
  })
}

test "an ad that can't be made is withheld, and the rest are exported" with scenarios {
  with_inputs(() => {
    write_file("data.csv", "{data_text}Ely,Chests of drawers,£99\n")
    summary = "7 ads exported, 3 with fallbacks. 2 ads withheld.\n"
    expect run_command(command) == CommandResult { exit_code: 1, stdout: summary }
    row =
      `"brand","search","Ely","Chests of drawers","Alder's","","Made to ""last"", since 1920.",""`
    expect read_file("out/upload.csv") == "{expected_upload}{row}\r\n"
  })
}

fn refused(message: Str) -> CommandResult {
  CommandResult { exit_code: 2, stderr: "adcopy: {message}\n" }
}

test "bad input is reported with its place, and nothing is written" with scenarios {
  with_inputs(() => {
    write_file("copy.txt", "ad: a\nheadline: In \{twon}")
    expect run_command(command) == refused(`copy.txt:2: the data table has no column for {twon}`)
    write_file("limits.csv", "placement\nsearch")
    expect run_command(command) == refused(`limits.csv:1: there's no column named "headline"`)
    write_file("data.csv", [0xa3])
    expect run_command(command) == refused("data.csv: it isn't UTF-8 text")
    expect run_command("copy.txt --data x --limits limits.csv --out out")
      == refused("x: no such file or folder")
    expect read_file("out/upload.csv") is none
  })
}

test "an input is never overwritten" with scenarios {
  path = each("out/upload.csv", "out/proof.txt")
  with_inputs(() => {
    write_file(path, data_text)
    expect run_command("copy.txt --data {path} --limits limits.csv --out ./out")
      == refused("{path} would be overwritten. Choose another --out")
    expect read_file(path) == data_text
  })
}

const other_command = "other.txt --data data.csv --limits limits.csv --out out"
const other_copy = "ad: other\nheadline: Sale"

fn outputs() -> (Text?, Text?) { (read_file("out/upload.csv"), read_file("out/proof.txt")) }

test "two runs into one folder act as if one came after the other" with scenarios {
  with_inputs(() => {
    write_file("other.txt", other_copy)
    check_concurrent(command, other_command)
  })
}

test "whatever fails, an upload table is whole and is beside its own proof sheet" with scenarios {
  with_inputs(() => {
    write_file("other.txt", other_copy)
    expect run_command(command).exit_code == 0
    after = outputs()
    expect run_command(other_command).exit_code == 0
    before = outputs()

    var exit_code = 0
    simulate(() => { exit_code = run_command(command).exit_code })

    now = outputs()
    if exit_code == 0 {
      expect now == after
    } else {
      expect now.0 is none or now == before or now == after
    }
  })
}
