// Drafts one of the writer's alternatives for one row of data, with the small print it calls for.
import ./comparison { comparison_key }
import ./phrase { has_exactly, stands_at }
import ./readings { Readings, any_mentions, is_found_in_any, readings_of, readings_with_key }
import ./template { Cells, Finished, Template, Unfilled }

// One piece of small print. Any wording that contains one of the `triggers` calls for it.
pub data Notice { name: Text, template: Template, triggers: List<Trigger> = [] }

// A "when:" phrase. One with no slot reads the same in every row, so it's evened out only once.
pub type Trigger {
  pub readonly template: Template,
  pub readonly line: Int,
  pub readonly typed: Text,
  fixed: Readings?,
}
  claim if @template.pieces is [:words(words)] {
    readings_of(words) returns _ and @fixed == readings_of(words)
  } else {
    @fixed is none
  }

pub fn Trigger.new(template: Template, line: Int, typed: Str) -> Trigger {
  claim result.template == template

  [:words(words)] = template.pieces else return Trigger { template, line, typed, fixed: none }
  Trigger { template, line, typed, fixed: readings_of(words) }
}

// What all the wordings of one row are drafted with. Each phrase that has a slot is filled and
// evened out here, just once.
pub type RowContext {
  pub readonly notices: [Notice],
  pub readonly cells: read Cells,
  filled_phrases: List<List<Readings>>,  // By notice and trigger, for those that aren't `fixed`.
}
  claim @filled_phrases.size == @notices.size
    and every i, notice in @notices { are_filled(@filled_phrases[i], notice, @cells) }

pub fn RowContext.new(notices: [Notice], cells: Cells) -> RowContext {
  claim identical(result.notices, notices) and identical(result.cells, cells)

  RowContext { notices, cells, filled_phrases: notices.map(notice => fill_phrases(notice, cells)) }
}

spec fn are_filled(phrases: [Readings], notice: Notice, cells: Cells) -> Bool {
  every i, trigger in notice.triggers {
    trigger.fixed is not none
      or (i < phrases.size and is_filled(phrases[i], trigger.template, cells))
  }
}

spec fn is_filled(readings: Readings, phrase: Template, cells: Cells) -> Bool {
  if not phrase.can_fill(cells) { return readings.is_empty() }
  any offer: Text {
    phrase.fills_to(cells, offer)
      and readings_of(offer) returns _
      and readings == readings_of(offer)
  }
}

fn fill_phrases(notice: Notice, cells: Cells) -> List<Readings> {
  claim are_filled(result, notice, cells)

  if notice.triggers.all(trigger => trigger.fixed is not none) { return [] }
  notice.triggers.map(trigger => {
    if trigger.fixed is not none { return [] }

    // A row that has no price, say, can't be quoting it.
    filled = trigger.template.fill(cells) catch _ { return [] }
    readings_of(filled)
  })
}

// `tags` are the names of the notices that the writer put after this line.
pub data Alternative { template: Template, tags: List<Text> = [] }

// Only `draft` makes one, so that the text can't be parted from its small print.
pub type Wording {
  pub readonly text: Finished,
  pub readonly key: Text,
  pub readonly small_print: List<Finished>,
}
  claim @key == comparison_key(@text)

pub type Draft = ready(Wording) | unfilled(Unfilled) | unfilled_notice(name: Text, Unfilled)

pub spec fn Wording.has_name(self, names: Readings) -> Bool {
  any text in readings_with_key(@text, @key) {
    any name in names { has_exactly(text.chars, name.chars) }
  }
}

pub fn Wording.contains(self, names: Readings) -> Bool {
  claim result == @has_name(names)

  readings_with_key(@text, @key).any(text => names.any(name => text.contains(name)))
}

// The rule for calling for small print. `readings` are those of the alternative's filled text, so
// an offer that comes from the data counts too.
spec fn needs(alternative: Alternative, readings: Readings, notice: Notice, cells: Cells) -> Bool {
  opaque
  alternative.tags.has(notice.name)
    or any trigger in notice.triggers { is_quoted(trigger.template, readings, cells) }
}

spec fn is_quoted(trigger: Template, readings: Readings, cells: Cells) -> Bool {
  any offer: Text {
    trigger.fills_to(cells, offer) and is_found_in_any(readings, readings_of(offer))
  }
}

// The phrase is on one of these notices' "when:" lines.
pub spec fn is_listed(phrase: Template, notices: [Notice]) -> Bool {
  any notice in notices {
    any trigger in notice.triggers { trigger.template == phrase }
  }
}

// The phrase is in the alternative, with both filled from this row.
pub spec fn finds(phrase: Template, alternative: Alternative, cells: Cells) -> Bool {
  opaque
  any text: Text {
    alternative.template.fills_to(cells, text)
      and is_quoted(phrase, readings_with_key(text, comparison_key(text)), cells)
  }
}

// Adds each of the notice's phrases that finds the wording to `used`.
fn calls_for(
  alternative: Alternative,
  readings: Readings,
  notice: Notice,
  filled_phrases: [Readings],
  cells: Cells,
  edit used: Set<Template>,
) -> Bool {
  proved require are_filled(filled_phrases, notice, cells)
  claim result == needs(alternative, readings, notice, cells)
  claim every phrase: Template {
    used.has(phrase)
      == ((old used).has(phrase)
        or (is_quoted(phrase, readings, cells)
          and any trigger in notice.triggers { trigger.template == phrase }))
  }

  // This runs for each notice, wording and row, so it mustn't redo what no wording can change.
  claim comparison_key never called

  var is_needed = alternative.tags.has(notice.name)
  for at, trigger in notice.triggers {
    invariant is_needed
      == (alternative.tags.has(notice.name)
        or any i in 0..at { is_quoted(notice.triggers[i].template, readings, cells) })
    invariant every phrase: Template {
      used.has(phrase)
        == ((old used).has(phrase)
          or (is_quoted(phrase, readings, cells)
            and any i in 0..at { notice.triggers[i].template == phrase }))
    }

    if is_needed and used.has(trigger.template) { continue }
    phrases = if trigger.fixed is some(fixed) { fixed } else { filled_phrases[at] }
    if any_mentions(readings, phrases) {
      used.add(trigger.template)
      is_needed = true
    }
  }

  is_needed
}

// The wording is the alternative's whole text, with just the small print that it calls for.
pub spec fn Wording.is_drafted_from(
  self,
  alternative: Alternative,
  notices: [Notice],
  cells: Cells,
) -> Bool {
  opaque
  alternative.template.fills_to(cells, @text)
    and every notice in notices {
      if needs(alternative, readings_with_key(@text, @key), notice, cells) {
        @carries(notice, cells)
      }
    }
    and every text in @small_print {
      any notice in notices {
        needs(alternative, readings_with_key(@text, @key), notice, cells)
          and notice.template.fills_to(cells, text)
      }
    }
}

spec fn Wording.carries(self, notice: Notice, cells: Cells) -> Bool {
  any text in @small_print { notice.template.fills_to(cells, text) }
}

// Only a slot with no value keeps a draft from being ready, and the draft names such a slot.
pub spec fn Draft.is_of(self, alternative: Alternative, notices: [Notice], cells: Cells) -> Bool {
  opaque
  match self {
    :ready(wording) => wording.is_drafted_from(alternative, notices, cells)
    :unfilled(unfilled) => alternative.template.lacks(unfilled, cells)
    :unfilled_notice(name, unfilled) => alternative.template.fill(cells) returns text
      and any notice in notices {
        notice.name == name
          and needs(alternative, readings_with_key(text, comparison_key(text)), notice, cells)
          and notice.template.lacks(unfilled, cells)
      }
  }
}

// Adds each phrase that finds the wording to `used`, even if its small print can't be filled.
pub fn draft(alternative: Alternative, row: RowContext, edit used: Set<Template>) -> Draft {
  require alternative.tags.all(tag => row.notices.any(notice => notice.name == tag))
  claim result.is_of(alternative, row.notices, row.cells)
  claim every phrase: Template {
    used.has(phrase)
      == ((old used).has(phrase)
        or (is_listed(phrase, row.notices) and finds(phrase, alternative, row.cells)))
  }

  notices = row.notices
  cells = row.cells
  text = alternative.template.fill(cells) catch unfilled { return :unfilled(unfilled) }
  key = comparison_key(text)
  readings = readings_with_key(text, key)
  var small_print = List<Finished>(), stopped: Draft? = none
  for at, notice in notices {
    invariant if stopped is some(draft) { draft.is_of(alternative, notices, cells) }
    invariant every i in 0..at {
      if stopped is none and needs(alternative, readings, notices[i], cells) {
        any filled in small_print { notices[i].template.fills_to(cells, filled) }
      }
    }

    invariant every filled in small_print {
      any called in notices {
        needs(alternative, readings, called, cells) and called.template.fills_to(cells, filled)
      }
    }

    if not calls_for(alternative, readings, notice, row.filled_phrases[at], cells, edit used) {
      continue
    }

    filled = notice.template.fill(cells) catch unfilled {
      if stopped is none { stopped = :unfilled_notice(notice.name, unfilled) }
      continue
    }

    small_print.push(filled)
  }

  stopped else :ready(Wording { text, key, small_print })
}

// An offer that's there letter for letter, once case and form are set aside, has its small print.
pub proof fn exact_offer_has_small_print(
  wording: Wording,
  alternative: Alternative,
  notices: [Notice],
  cells: Cells,
  notice: Notice,
  trigger: Trigger,
  at: Int,
) {
  require wording.is_drafted_from(alternative, notices, cells)
  require notices.has(notice), notice.triggers.has(trigger)
  claim if trigger.template.fill(cells) returns offer
      and readings_of(offer) returns _
      and readings_with_key(wording.text, wording.key) returns _
      and stands_at(wording.key, comparison_key(offer), at) {
    wording.carries(notice, cells)
  }

  if trigger.template.fill(cells) returns offer
      and readings_of(offer) returns phrases
      and readings_with_key(wording.text, wording.key) returns texts
      and stands_at(wording.key, comparison_key(offer), at) {
    phrase.exact_phrase_is_found(wording.key, comparison_key(offer), at)
    prove is_found_in_any(texts, phrases)
    prove needs(alternative, texts, notice, cells)
  }
}
