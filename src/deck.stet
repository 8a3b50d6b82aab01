// Reads the copy deck, whose lines are all "tag: value". A record starts at "ad:" or "small
// print:", and runs to the next. README.md describes the tags.
import scan
import unicode
import ./mistake { Mistake }
import ./placement { FieldKind, Placement }
import ./template { Template, Value }
import ./wording { Alternative, Notice, Trigger }

pub data Field { kind: FieldKind, alternatives: List<Alternative> }
pub data AdCopy { name: Value, placements: List<Placement>, fields: List<Field> }
pub data Deck { notices: List<Notice>, ads: List<AdCopy> }

pub fn AdCopy.count(self, kind: FieldKind) -> Size { @fields.count(field => field.kind == kind) }

// An ad that doesn't run there stays, with no placements, so that the warnings and the standard
// columns still take it into account.
pub fn Deck.keep_only(edit self, wanted: Placement) {
  claim @notices == old @notices and @ads.size == (old @ads).size
  claim every i, ad_copy in old @ads {
    @ads[i].name == ad_copy.name
      and @ads[i].fields == ad_copy.fields
      and @ads[i].placements == ad_copy.placements.filter(placement => placement == wanted)
  }

  for edit ad_copy in @ads { ad_copy.placements.retain(placement => placement == wanted) }
}

data Entry { line: Int, tag: Text, value: Text }
data Record { heading: Entry, entries: List<Entry> = [] }

fn Entry.mistake(self, message: Str) -> Mistake { Mistake { line: @line, message } }

// `columns` are those of the client's data, which slots may name.
pub fn parse(text: Str, columns: [Text], placements: [Placement]) -> Deck {
  records = read_records(text)
  notices = records
    .filter(record => record.heading.tag == "small print")
    .map(record => read_notice(record, columns))
  ads = records
    .filter(record => record.heading.tag == "ad")
    .map(record => read_ad(record, notices, columns, placements))

  if ads.is_empty() {
    fail Mistake { line: 1, message: "there's no \"ad:\" record" }
  }

  Deck { notices, ads }
}

fn read_records(text: Str) -> List<Record> {
  var records = List<Record>(), headings = Set<(Text, Text)>()
  for index, raw in text.trim_prefix("\u{feff}").lines() {
    line = index + 1
    content = unicode.trim(raw)
    if content.starts_with("#") and content.chars.any(is_line_break) {
      fail Mistake {
        line,
        message: "this comment has an unusual line break in it. Start a new line instead",
      }
    }

    if content.is_empty() or content.starts_with("#") { continue }
    (tag, some(value)) = content.cut(':')
      else fail Mistake { line, message: "expected a tag and a colon, such as \"headline:\"" }

    entry = Entry { line, tag: unicode.name_key(tag), value: unicode.trim(value) }
    if entry.tag is "ad" | "small print" {
      if not headings.add((entry.tag, unicode.name_key(entry.value))) {
        fail entry.mistake("\"{entry.tag}: {entry.value}\" is defined twice")
      }

      records.push(Record { heading: entry })
    } else {
      if records.is_empty() {
        fail entry.mistake("expected \"ad:\" or \"small print:\" first")
      }

      records[records.size - 1].entries.push(entry)
    }
  }

  records
}

// An editor may show a new line after one of these, so a "when:" there would be lost unnoticed.
fn is_line_break(c: Char) -> Bool {
  c is '\r' | '\u{b}' | '\u{c}' | '\u{85}' | '\u{2028}' | '\u{2029}'
}

fn Record.name(self) -> Value {
  template.read_value(@heading.value) catch flaw { fail @heading.mistake("the name {flaw.phrase}") }
}

fn read_notice(record: Record, columns: [Text]) -> Notice {
  name = unicode.name_key(record.name())
  var text: Template? = none, triggers = List<Trigger>()
  for entry in record.entries {
    match entry.tag {
      "text" if text is none => text = read_untagged(entry, columns)
      "text" => fail entry.mistake("this small print already has a \"text:\" line")
      "when" => {
        phrase = read_untagged(entry, columns)
        triggers.push(Trigger { template: phrase, line: entry.line, typed: entry.value })
      }
      else => fail entry.mistake("small print can't have a line tagged \"{entry.tag}:\"")
    }
  }

  template = text else fail record.heading.mistake("this small print has no \"text:\" line")
  Notice { name, template, triggers }
}

fn read_ad(record: Record, notices: [Notice], columns: [Text], placements: [Placement]) -> AdCopy {
  name = record.name()
  var fields = List<Field>(), named = List<Placement>()
  for entry in record.entries {
    if FieldKind.from_name(entry.tag) is some(kind) {
      fields.push(Field { kind, alternatives: [read_alternative(entry, notices, columns)] })
    } else if entry.tag == "or" {
      if fields.is_empty() {
        fail entry.mistake("\"or:\" must follow a headline or a description")
      }

      fields[fields.size - 1].alternatives.push(read_alternative(entry, notices, columns))
    } else if entry.tag == "placements" {
      for placement in read_placements(entry, placements) { _ = named.push_unique(placement) }
    } else {
      fail entry.mistake("an ad can't have a line tagged \"{entry.tag}:\"")
    }
  }

  if not fields.any(field => field.kind == :headline) {
    fail record.heading.mistake("this ad has no headline")
  }

  AdCopy { name, placements: if named.is_empty() { copy placements } else { named }, fields }
}

fn read_placements(entry: Entry, placements: [Placement]) -> List<Placement> {
  entry.value.split(',').map(name => {
    placements.first_where(placement => placement.is_named(name))
      else fail entry.mistake("the limits have no placement named \"{name.trim()}\"")
  })
}

fn read_alternative(entry: Entry, notices: [Notice], columns: [Text]) -> Alternative {
  (words, tags) = split_tags(entry)
  for tag in tags {
    if not notices.any(notice => notice.name == tag) {
      fail entry.mistake("there's no small print named [{tag}]")
    }
  }

  Alternative { template: template.parse(words, columns, entry.line), tags }
}

fn read_untagged(entry: Entry, columns: [Text]) -> Template {
  (words, tags) = split_tags(entry)
  if not tags.is_empty() {
    fail entry.mistake("small print can't call for other small print")
  }

  template.parse(words, columns, entry.line)
}

// Splits "Half price [sale] [stock]" into its words and its tags. Any other bracket is refused
// unless it's doubled, because a mistyped tag would leave an offer without its small print.
fn split_tags(entry: Entry) -> (Text, List<Text>) {
  misplaced = entry.mistake("small print is named last, as [name]. For a bracket, write [[ or ]]")
  var scanner = scan.new(entry.value), words = "", tags = List<Text>()
  while scanner.next() is some(c) {
    if c is '\u{ff3b}' | '\u{ff3d}' { fail entry.mistake("write [ and ], not full-width brackets") }

    if c == '[' and not scanner.eat("[") {
      tags.push(unicode.name_key(scanner.eat_until(']')))
      if not scanner.eat("]") { fail misplaced }
    } else if c == ']' and not scanner.eat("]") {
      fail misplaced
    } else if tags.is_empty() {
      words.push_char(c)
    } else if not c.is_space() {
      fail misplaced
    }
  }

  (unicode.trim(words), tags)
}
