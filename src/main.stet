// adcopy COPY --data FILE --limits FILE --out FOLDER [--only PLACEMENT] [--layout FILE]
//   [--brand NAME]
//
// This is the only module that uses files.
import cli
import file_details
import io
import system
import ./brand { Brand }
import ./deck
import ./expand { Expansion }
import ./layout
import ./mistake { Mistake }
import ./tables
import ./wording { Trigger }

// Expands ad copy for each town and product, with the first wording that fits each placement.
data Options {
  deck: cli.File,     // the tagged copy records
  data: cli.File,     // the client's CSV table, with a row for each town and product
  limits: cli.File,   // a CSV table of each placement's length limits
  out: cli.File,      // the folder for upload.csv and proof.txt
  only: Text?,        // make just this placement's ads
  layout: cli.File?,  // a CSV table of upload.csv's columns
  brand: Text?,       // end each ad's first headline with " | NAME", where there's room
}

Options is cli.Cli {
  deck as "COPY", out as "--out FOLDER", only as "--only PLACEMENT", brand as "--brand NAME"
}

// The ways that a run can fail. Each one holds the message for the user.
type Failure = bad_input(Text) | write_failed(Text)

fn load<T: Owned>(file: cli.File, parse: fn(Str) -> T fails Mistake) -> T {
  text = io.read_text(file.path()) catch e { fail Failure.bad_input("{e.unquoted()}") }
  parse(text) catch mistake {
    fail Failure.bad_input("{file}:{mistake.line}: {mistake.message}")
  }
}

fn read_brand(argument: Text?) -> Brand? {
  // An argument has stand-ins for any bytes that aren't UTF-8, which mustn't reach an ad.
  typed = system.raw_name_bytes(try argument)
  name = typed.utf8() else fail Failure.bad_input("--brand: the name isn't UTF-8 text")
  brand.read(name) catch flaw { fail Failure.bad_input("--brand: the name {flaw.phrase}") }
}

fn upload_path(folder: Path) -> Path { "{folder}/upload.csv" }
fn proof_path(folder: Path) -> Path { "{folder}/proof.txt" }

fn refuse_to_overwrite(input: cli.File, folder: Path) {
  for output in [upload_path(folder), proof_path(folder)] {
    is_input = io.is_same_file(input.path(), output) catch e {
      fail Failure.write_failed("{e.unquoted()}")
    }

    if is_input {
      fail Failure.bad_input("{input} would be overwritten. Choose another --out")
    }
  }
}

// A link would send one of the two files to another folder, or leave an old one there.
fn refuse_link(output: Path) {
  if file_details.metadata(output, follow: false)?.kind == some(:link) {
    fail Failure.write_failed("{output} is a link. Remove it, or choose another --out")
  }
}

// The old table goes first and the new one comes last, so that wherever a run stops, nobody can
// approve one run's proof sheet and upload another's table.
fn save(folder: Path, expansion: Expansion) {
  io.make_folders(folder)
  _lock = io.lock("{folder}/")
  refuse_link(upload_path(folder))
  refuse_link(proof_path(folder))
  io.remove(upload_path(folder))
  io.save_with(proof_path(folder), add => expansion.proof_sheet.write(add))
  io.save(upload_path(folder), expansion.upload.text)
}

// A log line would escape the direction marks in Hebrew or Arabic, and a phrase can't have a
// control character, so it's written as it is. A warning that can't be written doesn't change the
// outcome.
fn warn_of_unused(file: cli.File, trigger: Trigger) {
  place = system.unquoted_line("{file}:{trigger.line}")
  _ = Stderr.write("adcopy: {place}: warning: nothing matches when: {trigger.typed}\n")
}

fn run(options: Options) -> u8 {
  client_brand = read_brand(options.brand)
  client = load(options.data, tables.parse_client_data)
  placements = load(options.limits, tables.parse_placements)
  var copy_deck = load(options.deck, text => deck.parse(text, client.columns, placements))
  if options.only is some(name) {
    wanted = placements.first_where(placement => placement.is_named(name))
      else fail Failure.bad_input("--only: {options.limits} has no placement named \"{name}\"")
    copy_deck.keep_only(wanted)
  }

  upload_layout = match options.layout {
    some(file) => load(file, text => layout.parse(text, client.columns, copy_deck))
    none => layout.standard(copy_deck)
  }

  folder = options.out.path()
  for input in [options.deck, options.data, options.limits] { refuse_to_overwrite(input, folder) }
  if options.layout is some(input) { refuse_to_overwrite(input, folder) }

  expansion = expand.all(copy_deck, client.listings, upload_layout, client_brand)
  save(folder, expansion) catch io.Error(e) { fail Failure.write_failed("{e.unquoted()}") }
  for trigger in expansion.unused { warn_of_unused(options.deck, trigger) }
  Console.print(expansion.proof_sheet.summary())
  if client_brand is not none {
    Console.print("Brand added to {expansion.branded_ads.with_noun("ad", "ads")}.")
  }

  if expansion.proof_sheet.has_withheld() { 1 } else { 0 }
}

// Prints the message on standard error, with any control characters escaped, and returns the code.
fn report_error(exit_code: u8, message: Str) -> u8 {
  io.report(exit_code, "adcopy: {system.unquoted_line(message)}")
}

fn main() -> u8 {
  options = cli.read<Options>("adcopy", reject_repeats: true) catch e { return cli.report(e) }
  run(options) catch failure {
    match failure {
      :bad_input(message) => report_error(2, message)
      :write_failed(message) => report_error(3, message)
    }
  }
}
