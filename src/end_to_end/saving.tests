// Saving the two outputs, through crashes, simultaneous runs and links.
import file_details
import io
import server/scenarios { CommandResult, check_concurrent, read_file, run_command, write_file }
import /src/main { command, data_text, limits_rows, outputs, refused, run_campaign, with_inputs }

const other_command = "other.txt --data data.csv --limits limits.csv --out out"
const other_copy = "ad: other\nheadline: Sale"

const price_copy = "ad: a\nheadline: \{product} from \{price} in \{town}\nor: From \{price}"

fn priced(price: Str) -> Text { "town,product,price\nEly,Sofas,{price}" }

// What may stand at an output's name in ads, when ads/live has an earlier run's files.
type Occupant = nothing | file | hard_link | link | crossed_link | sibling_link | dangling_link

fn Occupant.place(self, name: Str, other_name: Str) {
  match self {
    :nothing => {}
    :file => io.copy_file("ads/live/{name}", "ads/{name}")
    :hard_link => file_details.make_hard_link("ads/live/{name}", "ads/{name}")
    :link => make_link(name, "live/{name}")
    :crossed_link => make_link(name, "live/{other_name}")
    :sibling_link => make_link(name, other_name)
    :dangling_link => make_link(name, "live/gone")
  }
}

fn make_link(name: Str, target: Str) {
  file_details.make_symlink_below(io.Folder.open_to_edit("ads"), name, target)
}

test "an input is never overwritten" with scenarios {
  path = each("out/upload.csv", "out/proof.txt")
  with_inputs(() => {
    write_file(path, data_text)
    expect run_command("copy.txt --data {path} --limits limits.csv --out ./out")
      == refused("{path} would be overwritten. Choose another --out")
    expect read_file(path) == data_text
  })
}

test "two runs into one folder act as if one came after the other" with scenarios {
  with_inputs(() => {
    write_file("other.txt", other_copy)
    check_concurrent(command, other_command)
  })
}

test "whatever fails, an upload table is whole and is beside its own proof sheet" with scenarios {
  with_inputs(() => {
    write_file("other.txt", other_copy)
    expect run_command(command).exit_code == 0
    after = outputs()
    expect run_command(other_command).exit_code == 0
    before = outputs()

    var exit_code = 0
    simulate(() => { exit_code = run_command(command).exit_code })

    now = outputs()
    if exit_code == 0 {
      expect now == after
    } else {
      expect now.0 is none or now == before or now == after
    }
  })
}

test "outputs that are links are refused, and nothing is written" with scenarios {
  with_inputs(() => {
    expect run_campaign(price_copy, priced("£199"), limits_rows, out: "ads/live").exit_code == 0
    before = outputs("ads/live")
    file_details.make_symlink("live/upload.csv", "ads/upload.csv")
    file_details.make_symlink("live/proof.txt", "ads/proof.txt")

    result = run_campaign(price_copy, priced("£299"), limits_rows, out: "ads")
    expect outputs("ads/live") == before
    expect result == CommandResult {
      exit_code: 3,
      stderr: "adcopy: ads/upload.csv is a link. Remove it, or choose another --out\n",
    }
  })
}

test "with any links, each folder has both of a run's files or is left as it was" with scenarios {
  (table, sheet) = (each(Occupant.all), each(Occupant.all))
  with_inputs(() => {
    expect run_campaign(price_copy, priced("£299"), limits_rows, out: "fresh").exit_code == 0
    expect run_campaign(price_copy, priced("£199"), limits_rows, out: "ads/live").exit_code == 0
    table.place("upload.csv", "proof.txt")
    sheet.place("proof.txt", "upload.csv")
    (before, live) = (outputs("ads"), outputs("ads/live"))

    exit_code = run_campaign(price_copy, priced("£299"), limits_rows, out: "ads").exit_code
    expect outputs("ads/live") == live or outputs("ads/live") == outputs("fresh")
    expect outputs("ads") == if exit_code == 0 { outputs("fresh") } else { before }
    if [table, sheet].all(it => it is :nothing | :file | :hard_link) { expect exit_code == 0 }
  })
}

test "--out may itself be a link to a folder" with scenarios {
  with_inputs(() => {
    expect run_campaign(price_copy, priced("£299"), limits_rows, out: "fresh").exit_code == 0
    expect run_campaign(price_copy, priced("£199"), limits_rows, out: "live").exit_code == 0
    file_details.make_symlink("live", "ads")
    expect run_campaign(price_copy, priced("£299"), limits_rows, out: "ads").exit_code == 0
    expect outputs("live") == outputs("fresh")
  })
}
