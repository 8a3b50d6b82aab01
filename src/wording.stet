// Drafts one of the writer's alternatives for one row of data, with the small print it calls for.
import ./comparison { comparison_key }
import ./phrase { stands_at }
import ./readings { Readings, any_mentions, is_found_in_any, readings_of, readings_with_key }
import ./template { Cells, Finished, Template, Unfilled }

// One piece of small print. Any wording that contains one of the `triggers` calls for it.
pub data Notice { name: Text, template: Template, triggers: List<Trigger> = [] }

// A "when:" phrase. Its `line` and how it was `typed` are for the warning if it finds nothing.
pub data Trigger { template: Template, line: Int, typed: Text }

// What all the wordings of one row are drafted with. It keeps each phrase's readings, by notice and
// trigger, so that no wording has to work them out. A phrase has none if a slot has no value.
pub type RowContext {
  pub readonly notices: [Notice],
  pub readonly cells: read Cells,
  phrases: List<List<Readings?>>,
}
  claim @phrases.size == @notices.size
    and every i, notice in @notices { are_read(@phrases[i], notice, @cells) }

pub fn RowContext.new(notices: [Notice], cells: Cells) -> RowContext {
  claim result.is_for(notices, cells)

  phrases = notices.map(notice => notice.triggers.map(trigger => trigger.read_in(cells)))
  RowContext { notices, cells, phrases }
}

// A phrase with no slot reads the same in every row, so only the others are read again.
pub fn RowContext.moved_to(take self, cells: Cells) -> RowContext {
  claim result.is_for((old self).notices, cells)

  var phrases = take @phrases
  for i, notice in @notices { read_again(edit phrases[i], notice, cells) }

  RowContext { notices: @notices, cells, phrases }
}

fn read_again(edit phrases: List<Readings?>, notice: Notice, cells: Cells) {
  proved require any earlier: Cells { are_read(phrases, notice, earlier) }
  claim are_read(phrases, notice, cells)

  for at, trigger in notice.triggers {
    if trigger.template.pieces is not [:words(_)] { phrases[at] = trigger.read_in(cells) }
  }
}

pub spec fn RowContext.is_for(self, notices: [Notice], cells: Cells) -> Bool {
  identical(@notices, notices) and identical(@cells, cells)
}

spec fn are_read(phrases: [Readings?], notice: Notice, cells: Cells) -> Bool {
  phrases.size == notice.triggers.size
    and every i, trigger in notice.triggers { is_read(phrases[i], trigger.template, cells) }
}

spec fn is_read(kept: Readings?, phrase: Template, cells: Cells) -> Bool {
  readings = kept else return not phrase.can_fill(cells)
  any offer: Text {
    phrase.fills_to(cells, offer)
      and readings_of(offer) returns _
      and readings == readings_of(offer)
  }
}

fn Trigger.read_in(self, cells: Cells) -> Readings? {
  claim is_read(result, @template, cells)

  // A row that has no price, say, can't be quoting it.
  offer = @template.fill(cells) catch _ { return none }
  readings_of(offer)
}

// `tags` are the names of the notices that the writer put after this line.
pub data Alternative { template: Template, tags: List<Text> = [] }

// Only `draft` makes one, so that the text can't be parted from its small print.
pub type Wording {
  pub readonly text: Finished,
  pub readonly key: Text,
  pub readonly small_print: List<Finished>,
}
  claim @key == comparison_key(@text)

pub type Draft = ready(Wording) | unfilled(Unfilled) | unfilled_notice(name: Text, Unfilled)

// The rule for calling for small print. `readings` are those of the alternative's filled text, so
// an offer that comes from the data counts too.
spec fn needs(alternative: Alternative, readings: Readings, notice: Notice, cells: Cells) -> Bool {
  opaque
  alternative.tags.has(notice.name)
    or any trigger in notice.triggers { is_quoted(trigger.template, readings, cells) }
}

spec fn is_quoted(trigger: Template, readings: Readings, cells: Cells) -> Bool {
  opaque
  any offer: Text {
    trigger.fills_to(cells, offer) and is_found_in_any(readings, readings_of(offer))
  }
}

// The phrase is on one of these notices' "when:" lines.
pub spec fn is_listed(phrase: Template, notices: [Notice]) -> Bool {
  any notice in notices {
    any trigger in notice.triggers { trigger.template == phrase }
  }
}

// The phrase is in the alternative, with both filled from this row.
pub spec fn finds(phrase: Template, alternative: Alternative, cells: Cells) -> Bool {
  opaque
  any text: Text {
    alternative.template.fills_to(cells, text)
      and is_quoted(phrase, readings_with_key(text, comparison_key(text)), cells)
  }
}

// Whether the wording calls for the row's notice at this position. Each of that notice's phrases
// that finds the wording is added to `used`.
inline fn RowContext.is_called_for(
  self,
  position: Int,
  alternative: Alternative,
  readings: Readings,
  edit used: Set<Template>,
) -> Bool {
  proved require 0 <= position < @notices.size
  claim result == needs(alternative, readings, @notices[position], @cells)
  claim every phrase: Template {
    used.has(phrase)
      == ((old used).has(phrase)
        or (is_quoted(phrase, readings, @cells)
          and any trigger in @notices[position].triggers { trigger.template == phrase }))
  }

  // This runs for each notice, wording and row, so it mustn't redo what no wording can change.
  claim comparison_key never called

  notice = @notices[position]
  offers = @phrases[position]
  var is_needed = alternative.tags.has(notice.name)
  for at, trigger in notice.triggers {
    invariant is_needed
      == (alternative.tags.has(notice.name)
        or any i in 0..at { is_quoted(notice.triggers[i].template, readings, @cells) })
    invariant every phrase: Template {
      used.has(phrase)
        == ((old used).has(phrase)
          or (is_quoted(phrase, readings, @cells)
            and any i in 0..at { notice.triggers[i].template == phrase }))
    }

    if is_needed and used.has(trigger.template) { continue }
    if offers[at] is some(offer) and any_mentions(readings, offer) {
      used.add(trigger.template)
      is_needed = true
    }
  }

  is_needed
}

// The wording is the alternative's whole text, with just the small print that it calls for.
pub spec fn Wording.is_drafted_from(self, alternative: Alternative, row: RowContext) -> Bool {
  opaque
  alternative.template.fills_to(row.cells, @text)
    and every notice in row.notices {
      if needs(alternative, readings_with_key(@text, @key), notice, row.cells) {
        @has_small_print(notice, row.cells)
      }
    }
    and every text in @small_print {
      any notice in row.notices {
        needs(alternative, readings_with_key(@text, @key), notice, row.cells)
          and notice.template.fills_to(row.cells, text)
      }
    }
}

spec fn Wording.has_small_print(self, notice: Notice, cells: Cells) -> Bool {
  any text in @small_print { notice.template.fills_to(cells, text) }
}

// Only a slot with no value keeps a draft from being ready, and the draft names such a slot.
pub spec fn Draft.is_of(self, alternative: Alternative, row: RowContext) -> Bool {
  opaque
  match self {
    :ready(wording) => wording.is_drafted_from(alternative, row)
    :unfilled(unfilled) => alternative.template.lacks(unfilled, row.cells)
    :unfilled_notice(name, unfilled) => alternative.template.fill(row.cells) returns text
      and any notice in row.notices {
        notice.name == name
          and needs(alternative, readings_with_key(text, comparison_key(text)), notice, row.cells)
          and notice.template.lacks(unfilled, row.cells)
      }
  }
}

// Adds each phrase that finds the wording to `used`, even if its small print can't be filled.
pub fn draft(alternative: Alternative, row: RowContext, edit used: Set<Template>) -> Draft {
  require alternative.tags.all(tag => row.notices.any(notice => notice.name == tag))
  claim result.is_of(alternative, row)
  claim every phrase: Template {
    used.has(phrase)
      == ((old used).has(phrase)
        or (is_listed(phrase, row.notices) and finds(phrase, alternative, row.cells)))
  }

  text = alternative.template.fill(row.cells) catch unfilled { return :unfilled(unfilled) }
  key = comparison_key(text)
  readings = readings_with_key(text, key)
  prove every phrase: Template {
    finds(phrase, alternative, row.cells) == is_quoted(phrase, readings, row.cells)
  }

  var small_print = List<Finished>(), stopped: Draft? = none
  for at, notice in row.notices {
    invariant if stopped is some(draft) { draft.is_of(alternative, row) }
    invariant every i in 0..at {
      if stopped is none and needs(alternative, readings, row.notices[i], row.cells) {
        any filled in small_print { row.notices[i].template.fills_to(row.cells, filled) }
      }
    }

    invariant every filled in small_print {
      any called in row.notices {
        needs(alternative, readings, called, row.cells)
          and called.template.fills_to(row.cells, filled)
      }
    }

    if not row.is_called_for(at, alternative, readings, edit used) { continue }

    filled = notice.template.fill(row.cells) catch unfilled {
      if stopped is none { stopped = :unfilled_notice(notice.name, unfilled) }
      continue
    }

    small_print.push(filled)
  }

  stopped else :ready(Wording { text, key, small_print })
}

// An offer that's there letter for letter, once case and form are set aside, has its small print.
pub proof fn exact_offer_has_small_print(
  wording: Wording,
  alternative: Alternative,
  row: RowContext,
  notice: Notice,
  trigger: Trigger,
  at: Int,
) {
  require wording.is_drafted_from(alternative, row)
  require row.notices.has(notice), notice.triggers.has(trigger)
  claim if trigger.template.fill(row.cells) returns offer
      and readings_of(offer) returns _
      and readings_with_key(wording.text, wording.key) returns _
      and stands_at(wording.key, comparison_key(offer), at) {
    wording.has_small_print(notice, row.cells)
  }

  if trigger.template.fill(row.cells) returns offer
      and readings_of(offer) returns phrases
      and readings_with_key(wording.text, wording.key) returns texts
      and stands_at(wording.key, comparison_key(offer), at) {
    phrase.exact_phrase_is_found(wording.key, comparison_key(offer), at)
    prove is_found_in_any(texts, phrases)
    prove needs(alternative, texts, notice, row.cells)
  }
}
