// Chooses the wording of each field of one ad.
import ./placement { FieldKind, Placement }
import ./template { Finished, Unfilled }
import ./wording { Draft, Wording }

// One field's drafts, in the writer's order.
pub data Candidates { kind: FieldKind, drafts: List<Draft> }

// Small print is exported in a column of its own, or at the end of Description 1.
pub type SmallPrintPlace = own_column | in_description

// What has to carry an ad's small print. An ad with no description has no `drafts`.
pub type Carrier = own_column | description(drafts: [Draft])

// Why a draft doesn't fit.
pub type Obstacle =
  | unfilled(Unfilled)
  | unfilled_notice(name: Text, Unfilled)
  | too_long(text: Text, length: Int)
  | repeated_headline(text: Text)
  | small_print_too_long(text: Text, length: Int)
  | description_overflows(text: Text, length: Int)
  | no_description_fits(text: Text)
  | no_description(text: Text)

// `passed_over` has an obstacle for each of the drafts before the chosen one.
pub data Line { kind: FieldKind, wording: Wording, passed_over: List<Obstacle> }

// These claims say what must never happen, whatever the rule for choosing is.
pub type Ad {
  pub readonly placement: Placement,
  pub readonly small_print_place: SmallPrintPlace,
  pub readonly lines: List<Line> = [],
  pub readonly small_print: List<Finished> = [],
  pub readonly branded: Wording? = none,  // Headline 1 with the brand, if that's what's exported.
}
  // Nothing is too long.
  claim every line in @lines {
    match line.kind {
      :headline => @placement.counted(line.wording.text) <= @placement.headline
      :description => @placement.counted(line.wording.text) <= @placement.description
    }
  }
  claim @placement.counted_joined(@small_print) <= @placement.small_print
  claim if @small_print_place == :in_description and first_description(@lines) is some(line) {
    @placement.counted_joined([line.wording.text] + @small_print) <= @placement.description
  }
  // No wording lacks its small print.
  claim every line in @lines {
    every text in line.wording.small_print { @small_print.has(text) }
  }
  // No headline appears twice, even in another case or form.
  claim every i, later in @lines {
    every j in 0..i {
      if later.kind == :headline and @lines[j].kind == :headline {
        @lines[j].wording.text != later.wording.text and @lines[j].wording.key != later.wording.key
      }
    }
  }
  // The brand breaks none of those rules, and takes nothing from Headline 1.
  claim if @branded is some(branded) { may_stand_in(branded, @lines, @small_print, @placement) }

spec fn may_stand_in(
  branded: Wording,
  lines: [Line],
  small_print: [Finished],
  placement: Placement,
) -> Bool {
  placement.counted(branded.text) <= placement.headline
    and (every text in branded.small_print { small_print.has(text) })
    and (every line in lines {
      if line.kind == :headline {
        line.wording.text != branded.text and line.wording.key != branded.key
      }
    })
    and starts_with_first_headline(branded, lines)
}

// A withheld ad has the lines before the field where nothing fit, and that field's obstacles.
pub type Composed = complete(Ad) | withheld(Ad, obstacles: List<Obstacle>)

spec fn merged(texts: [Finished], more: [Finished]) -> [Finished] {
  claim if (every text in more { texts.has(text) }) { result == texts }

  last = more.last() else return texts
  before = merged(texts, more[..more.size - 1])
  if before.has(last) { before } else { before + [last] }
}

// The small print of all these lines, with each text once, in the order that it's first needed.
pub spec fn small_print_of(lines: [Line]) -> [Finished] {
  last = lines.last() else return []
  merged(small_print_of(lines[..lines.size - 1]), last.wording.small_print)
}

pub spec fn first_headline(lines: [Line]) -> Line? {
  lines.first_where(line => line.kind == :headline)
}

spec fn starts_with_first_headline(wording: Wording, lines: [Line]) -> Bool {
  first_headline(lines) is some(line) and wording.text.bytes.starts_with(line.wording.text.bytes)
}

pub spec fn first_description(lines: [Line]) -> Line? {
  lines.first_where(line => line.kind == :description)
}

// Small print that has no column of its own has a description to go in.
pub spec fn Ad.can_export_small_print(self) -> Bool {
  @small_print_place == :own_column
    or @small_print.is_empty()
    or first_description(@lines) is not none
}

// What it means for a draft to fit, after the lines that are already chosen.
pub spec fn fits(
  draft: Draft,
  kind: FieldKind,
  earlier: [Line],
  placement: Placement,
  carrier: Carrier,
) -> Bool {
  draft is :ready(wording)
    and placement.counted(wording.text) <= placement.limit(kind)
    and not (kind == :headline
      and any line in earlier { line.kind == :headline and line.wording.key == wording.key })
    and placement.counted_joined(merged(small_print_of(earlier), wording.small_print))
      <= placement.small_print
    and is_carried(wording, kind, earlier, placement, carrier)
}

// What fitting also means where the small print goes inside Description 1.
spec fn is_carried(
  wording: Wording,
  kind: FieldKind,
  earlier: [Line],
  placement: Placement,
  carrier: Carrier,
) -> Bool {
  :description(drafts) = carrier else return true
  so_far = small_print_of(earlier)
  all = merged(so_far, wording.small_print)
  adds_none = every text in wording.small_print { so_far.has(text) }
  if first_description(earlier) is some(line) {
    adds_none or placement.counted_joined([line.wording.text] + all) <= placement.description
  } else if kind == :description {
    placement.counted_joined([wording.text] + all) <= placement.description
  } else {
    adds_none or any draft in drafts { could_carry(draft, all, placement) }
  }
}

// The draft would fit as Description 1, with this small print and any of its own.
spec fn could_carry(draft: Draft, small_print: [Finished], placement: Placement) -> Bool {
  claim if result and draft is :ready(ready) {
    placement.counted(ready.text) <= placement.description
  }

  :ready(wording) = draft else return false
  all = merged(small_print, wording.small_print)
  placement.counted_joined(all) <= placement.small_print
    and placement.counted_joined([wording.text] + all) <= placement.description
}

// What the obstacle says of the draft is true.
pub spec fn Obstacle.is_true_of(
  self,
  draft: Draft,
  kind: FieldKind,
  earlier: [Line],
  placement: Placement,
  carrier: Carrier,
) -> Bool {
  match self {
    :unfilled(unfilled) => draft is :unfilled(actual) and actual == unfilled
    :unfilled_notice(name, unfilled) =>
      draft is :unfilled_notice(notice, actual) and notice == name and actual == unfilled
    :too_long(text, length) => draft is :ready(wording)
      and wording.text == text
      and length == placement.counted(text)
      and length > placement.limit(kind)
    :repeated_headline(text) => draft is :ready(wording)
      and wording.text == text
      and kind == :headline
      and any line in earlier { line.kind == :headline and line.wording.key == wording.key }
    :small_print_too_long(text, length) => draft is :ready(wording)
      and wording.text == text
      and length == placement.counted_joined(merged(small_print_of(earlier), wording.small_print))
      and length > placement.small_print
    :description_overflows(text, length) => draft is :ready(wording)
      and wording.text == text
      and carrier is :description(_)
      and (kind == :description or first_description(earlier) is not none)
      and length == placement.counted_joined(
        [first_description(earlier)?.wording.text else wording.text]
          + merged(small_print_of(earlier), wording.small_print)
      )
      and length > placement.description
    :no_description_fits(text) => draft is :ready(wording)
      and wording.text == text
      and carrier is :description(drafts)
      and not drafts.is_empty()
      and every other in drafts {
        not could_carry(other, merged(small_print_of(earlier), wording.small_print), placement)
      }
    :no_description(text) => draft is :ready(wording)
      and wording.text == text
      and not wording.small_print.is_empty()
      and carrier is :description([])
  }
}

// These are the obstacles to the field's first drafts, in order.
spec fn explains(
  obstacles: [Obstacle],
  field: Candidates,
  earlier: [Line],
  placement: Placement,
  carrier: Carrier,
) -> Bool {
  obstacles.size <= field.drafts.size and every i, obstacle in obstacles {
    obstacle.is_true_of(field.drafts[i], field.kind, earlier, placement, carrier)
  }
}

spec fn is_earliest_fit(
  line: Line,
  field: Candidates,
  earlier: [Line],
  placement: Placement,
  carrier: Carrier,
) -> Bool {
  chosen = line.passed_over.size
  line.kind == field.kind
    and chosen < field.drafts.size
    and field.drafts[chosen] == :ready(line.wording)
    and fits(field.drafts[chosen], field.kind, earlier, placement, carrier)
    and every i in 0..chosen {
      not fits(field.drafts[i], field.kind, earlier, placement, carrier)
    }
    and explains(line.passed_over, field, earlier, placement, carrier)
}

pub fn carrier_of(fields: [Candidates], place: SmallPrintPlace) -> Carrier {
  if place == :own_column { return :own_column }
  at = fields.find_where(field => field.kind == :description) else return :description([])
  :description(fields[at].drafts)
}

pub fn compose(fields: [Candidates], placement: Placement, place: SmallPrintPlace) -> Composed {
  spec its_carrier = carrier_of(fields, place)
  claim if result is :complete(ad) | :withheld(ad, _) { ad.branded is none }

  // Every field is there, with its earliest draft that fits.
  claim if result is :complete(ad) {
    ad.placement == placement
      and ad.small_print_place == place
      and ad.lines.size == fields.size
      and every i, line in ad.lines {
        is_earliest_fit(line, fields[i], ad.lines[..i], placement, its_carrier)
      }
      and ad.small_print == small_print_of(ad.lines)
      and ad.can_export_small_print()
  }

  // An ad is withheld only if choosing in that way leads to a field where nothing fits.
  claim if result is :withheld(ad, obstacles) {
    ad.placement == placement
      and ad.small_print_place == place
      and ad.lines.size < fields.size
      and obstacles.size == fields[ad.lines.size].drafts.size
      and explains(obstacles, fields[ad.lines.size], ad.lines, placement, its_carrier)
      and every i, line in ad.lines {
        is_earliest_fit(line, fields[i], ad.lines[..i], placement, its_carrier)
      }
      and every draft in fields[ad.lines.size].drafts {
        not fits(draft, fields[ad.lines.size].kind, ad.lines, placement, its_carrier)
      }
  }

  // Small print that the earlier fields added is never why Description 1 has no wording.
  claim if result is :withheld(ad, _) and place == :in_description {
    if fields[ad.lines.size].kind == :description and first_description(ad.lines) is none {
      ad.small_print.is_empty()
    }
  }

  carrier = carrier_of(fields, place)
  var ad = Ad { placement, small_print_place: place }
  for at, field in fields {
    invariant ad.lines.size == at and ad.leaves_room(carrier) and ad.branded is none

    if ad.add_earliest_fit(field, carrier) is some(obstacles) { return :withheld(ad, obstacles) }
  }

  :complete(ad)
}

// If Description 1 is still to come, one of its drafts can carry the small print so far.
spec fn Ad.leaves_room(self, carrier: Carrier) -> Bool {
  :description(drafts) = carrier else return true
  @small_print.is_empty()
    or first_description(@lines) is not none
    or any draft in drafts { could_carry(draft, @small_print, @placement) }
}

// If no draft fits, this adds nothing, and returns the obstacle to each.
fn Ad.add_earliest_fit(edit self, field: Candidates, carrier: Carrier) -> List<Obstacle>? {
  proved require @branded is none
  proved require @small_print == small_print_of(@lines)
  proved require (carrier is :own_column) == (@small_print_place == :own_column)
  claim @small_print == small_print_of(@lines) and @placement == old @placement
  claim @small_print_place == old @small_print_place and @branded is none
  claim if (old self).leaves_room(carrier) { @leaves_room(carrier) }
  claim if result is none {
    @lines.size == (old @lines).size + 1
      and @lines[..@lines.size - 1] == old @lines
      and is_earliest_fit(@lines[@lines.size - 1], field, old @lines, @placement, carrier)
  } else {
    @lines == old @lines
      and every draft in field.drafts { not fits(draft, field.kind, @lines, @placement, carrier) }
  }

  claim if result is some(obstacles) {
    obstacles.size == field.drafts.size and explains(obstacles, field, @lines, @placement, carrier)
  }

  var passed_over = List<Obstacle>()
  for at, draft in field.drafts {
    invariant passed_over.size == at and explains(passed_over, field, @lines, @placement, carrier)

    (wording, small_print) = @admit(draft, field.kind, carrier) catch obstacle {
      passed_over.push(obstacle)
      continue
    }

    @lines.push(Line { kind: field.kind, wording, passed_over })
    @small_print = small_print
    return none
  }

  passed_over
}

// Returns the draft's wording and all the small print that the ad would then have, or fails with
// the obstacle.
fn Ad.admit(self, draft: Draft, kind: FieldKind, carrier: Carrier) -> (Wording, List<Finished>) {
  proved require @small_print == small_print_of(@lines)
  proved require (carrier is :own_column) == (@small_print_place == :own_column)
  claim succeeds == fits(draft, kind, @lines, @placement, carrier)
  claim if fails obstacle {
    obstacle.is_true_of(draft, kind, @lines, @placement, carrier)
  }

  claim if succeeds {
    draft == :ready(result.0) and result.1 == merged(@small_print, result.0.small_print)
  }

  wording = match draft {
    :ready(wording) => wording
    :unfilled(unfilled) => fail Obstacle.unfilled(unfilled)
    :unfilled_notice(name, unfilled) => fail Obstacle.unfilled_notice(name, unfilled)
  }

  length = @placement.length(wording.text)
  if length > @placement.limit(kind) { fail Obstacle.too_long(wording.text, length) }
  if kind == :headline and @has_headline(wording) { fail Obstacle.repeated_headline(wording.text) }

  small_print = merge(@small_print, wording.small_print)
  needed = @placement.joined_length(small_print)
  if needed > @placement.small_print { fail Obstacle.small_print_too_long(wording.text, needed) }
  if carrier is :description(drafts) { @check_carried(wording, kind, small_print, drafts) }

  (wording, small_print)
}

// Fails with the obstacle unless Description 1, which has these `drafts`, can carry all the small
// print that the ad would have with this wording.
fn Ad.check_carried(
  self,
  wording: Wording,
  kind: FieldKind,
  small_print: [Finished],
  drafts: [Draft],
) {
  chosen = @lines.first_where(line => line.kind == :description)
  if chosen is not none or kind == :description {
    length = @placement.length_with(chosen?.wording.text else wording.text, small_print)
    if length > @placement.description { fail Obstacle.description_overflows(wording.text, length) }
  } else if not wording.small_print.all(text => @small_print.has(text)) {
    if drafts.is_empty() { fail Obstacle.no_description(wording.text) }
    if not drafts.any(draft => can_carry(draft, small_print, @placement)) {
      fail Obstacle.no_description_fits(wording.text)
    }
  }
}

fn can_carry(draft: Draft, small_print: [Finished], placement: Placement) -> Bool {
  claim result == could_carry(draft, small_print, placement)

  :ready(wording) = draft else return false
  all = merge(small_print, wording.small_print)
  placement.joined_length(all) <= placement.small_print
    and placement.length_with(wording.text, all) <= placement.description
}

pub fn Ad.has_headline(self, wording: Wording) -> Bool {
  @lines.any(line => line.kind == :headline and line.wording.key == wording.key)
}

fn merge(texts: [Finished], more: [Finished]) -> List<Finished> {
  claim result == merged(texts, more)
  claim every text in texts { result.has(text) }
  claim every text in more { result.has(text) }

  var all = copy texts
  for text in more { _ = all.push_unique(text) }
  all
}

pub spec fn Ad.differs_only_in_brand(self, other: Ad) -> Bool {
  @placement == other.placement
    and @small_print_place == other.small_print_place
    and @lines == other.lines
    and @small_print == other.small_print
}

// Exports this in place of Headline 1. brand.stet decides when.
pub fn Ad.set_branded(edit self, take branded: Wording) {
  proved require may_stand_in(branded, @lines, @small_print, @placement)
  claim @branded == branded and @differs_only_in_brand(old self)

  @branded = branded
}
