// What the tests of several modules share.
import ./mistake { Mistake }
import ./template { Template }
import ./wording { Alternative, Draft, Notice, RowContext, Trigger }

// The line and the message of the mistake that `read` finds, or else "accepted".
pub fn complaint<T: Owned>(read: fn(Str) -> T fails Mistake, text: Str) -> Text {
  _ = read(text) catch mistake { return "{mistake.line}: {mistake.message}" }
  "accepted"
}

// A slot may have any name.
fn template_of(source: Str) -> Template { template.parse_with(source, 1, _ => true) }

pub fn notice_of(name: Str, source: Str, phrases: [Str] = []) -> Notice {
  triggers =
    phrases.map(phrase => Trigger { template: template_of(phrase), line: 1, typed: phrase })
  Notice { name, template: template_of(source), triggers }
}

pub fn draft_in(row: RowContext, source: Str, tags: List<Text> = []) -> Draft {
  var used = Set<Template>()
  wording.draft(Alternative { template: template_of(source), tags }, row, edit used)
}

// Whether "when: PHRASE" attaches its small print to this wording.
pub fn gets_small_print(text: Str, phrase: Str) -> Bool {
  notices = [notice_of("terms", "Terms.", [phrase])]
  :ready(drafted) = draft_in(RowContext(notices, Map()), text) else panic("the draft isn't ready")
  expect drafted.text == text
  not drafted.small_print.is_empty()
}
