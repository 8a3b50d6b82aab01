// Chooses the wording of each field of one ad.
import ./placement { FieldKind, Placement }
import ./template { Finished, Unfilled }
import ./wording { Draft, Wording }

// One field's drafts, in the writer's order.
pub data Candidates { kind: FieldKind, drafts: List<Draft> }

// Why a draft doesn't fit.
pub type Obstacle =
  | unfilled(Unfilled)
  | unfilled_notice(name: Text, Unfilled)
  | too_long(text: Text, length: Int)
  | repeated_headline(text: Text)
  | small_print_too_long(text: Text, length: Int)

// `passed_over` has an obstacle for each of the drafts before the chosen one.
pub data Line { kind: FieldKind, wording: Wording, passed_over: List<Obstacle> }

// These claims say what must never happen, whatever the rule for choosing is.
pub type Ad {
  pub readonly placement: Placement,
  pub readonly lines: List<Line> = [],
  pub readonly small_print: List<Finished> = [],
}
  // Nothing is too long.
  claim every line in @lines {
    match line.kind {
      :headline => @placement.counted(line.wording.text) <= @placement.headline
      :description => @placement.counted(line.wording.text) <= @placement.description
    }
  }
  claim @placement.counted_joined(@small_print) <= @placement.small_print
  // No wording lacks its small print.
  claim every line in @lines {
    every text in line.wording.small_print { @small_print.has(text) }
  }
  // No headline appears twice, even in another case or form.
  claim every i, later in @lines {
    every j in 0..i {
      if later.kind == :headline and @lines[j].kind == :headline {
        @lines[j].wording.text != later.wording.text and @lines[j].wording.key != later.wording.key
      }
    }
  }

// A withheld ad has the lines before the field where nothing fit, and that field's obstacles.
pub type Outcome = complete(Ad) | withheld(Ad, obstacles: List<Obstacle>)

spec fn merged(texts: [Finished], more: [Finished]) -> [Finished] {
  last = more.last() else return texts
  before = merged(texts, more[..more.size - 1])
  if before.has(last) { before } else { before + [last] }
}

// The small print of all these lines, with each text once, in the order that it's first needed.
pub spec fn small_print_of(lines: [Line]) -> [Finished] {
  last = lines.last() else return []
  merged(small_print_of(lines[..lines.size - 1]), last.wording.small_print)
}

// What it means for a draft to fit, after the lines that are already chosen.
pub spec fn fits(draft: Draft, kind: FieldKind, earlier: [Line], placement: Placement) -> Bool {
  draft is :ready(wording)
    and placement.counted(wording.text) <= placement.limit(kind)
    and not (kind == :headline
      and any line in earlier { line.kind == :headline and line.wording.key == wording.key })
    and placement.counted_joined(merged(small_print_of(earlier), wording.small_print))
      <= placement.small_print
}

// What the obstacle says of the draft is true.
pub spec fn Obstacle.is_true_of(
  self,
  draft: Draft,
  kind: FieldKind,
  earlier: [Line],
  placement: Placement,
) -> Bool {
  match self {
    :unfilled(unfilled) => draft is :unfilled(actual) and actual == unfilled
    :unfilled_notice(name, unfilled) =>
      draft is :unfilled_notice(notice, actual) and notice == name and actual == unfilled
    :too_long(text, length) => draft is :ready(wording)
      and wording.text == text
      and length == placement.counted(text)
      and length > placement.limit(kind)
    :repeated_headline(text) => draft is :ready(wording)
      and wording.text == text
      and kind == :headline
      and any line in earlier { line.kind == :headline and line.wording.key == wording.key }
    :small_print_too_long(text, length) => draft is :ready(wording)
      and wording.text == text
      and length == placement.counted_joined(merged(small_print_of(earlier), wording.small_print))
      and length > placement.small_print
  }
}

// These are the obstacles to the field's first drafts, in order.
spec fn explains(
  obstacles: [Obstacle],
  field: Candidates,
  earlier: [Line],
  placement: Placement,
) -> Bool {
  obstacles.size <= field.drafts.size and every i, obstacle in obstacles {
    obstacle.is_true_of(field.drafts[i], field.kind, earlier, placement)
  }
}

spec fn is_earliest_fit(
  line: Line,
  field: Candidates,
  earlier: [Line],
  placement: Placement,
) -> Bool {
  chosen = line.passed_over.size
  line.kind == field.kind
    and chosen < field.drafts.size
    and field.drafts[chosen] == :ready(line.wording)
    and fits(field.drafts[chosen], field.kind, earlier, placement)
    and every i in 0..chosen { not fits(field.drafts[i], field.kind, earlier, placement) }
    and explains(line.passed_over, field, earlier, placement)
}

pub fn compose(fields: [Candidates], placement: Placement) -> Outcome {
  // Every field is there, with its earliest draft that fits.
  claim if result is :complete(ad) {
    ad.placement == placement
      and ad.lines.size == fields.size
      and every i, line in ad.lines { is_earliest_fit(line, fields[i], ad.lines[..i], placement) }
      and ad.small_print == small_print_of(ad.lines)
  }

  // An ad is withheld only if choosing in that way leads to a field where nothing fits.
  claim if result is :withheld(ad, obstacles) {
    ad.placement == placement
      and ad.lines.size < fields.size
      and obstacles.size == fields[ad.lines.size].drafts.size
      and explains(obstacles, fields[ad.lines.size], ad.lines, placement)
      and every i, line in ad.lines { is_earliest_fit(line, fields[i], ad.lines[..i], placement) }
      and every draft in fields[ad.lines.size].drafts {
        not fits(draft, fields[ad.lines.size].kind, ad.lines, placement)
      }
  }

  var ad = Ad { placement }
  for field in fields {
    if ad.add_earliest_fit(field) is some(obstacles) { return :withheld(ad, obstacles) }
  }

  :complete(ad)
}

// If no draft fits, this adds nothing, and returns the obstacle to each.
fn Ad.add_earliest_fit(edit self, field: Candidates) -> List<Obstacle>? {
  proved require @small_print == small_print_of(@lines)
  claim @small_print == small_print_of(@lines) and @placement == old @placement
  claim if result is none {
    @lines.size == (old @lines).size + 1
      and @lines[..@lines.size - 1] == old @lines
      and is_earliest_fit(@lines[@lines.size - 1], field, old @lines, @placement)
  } else {
    @lines == old @lines
      and every draft in field.drafts { not fits(draft, field.kind, @lines, @placement) }
  }

  claim if result is some(obstacles) {
    obstacles.size == field.drafts.size and explains(obstacles, field, @lines, @placement)
  }

  var passed_over = List<Obstacle>()
  for draft in field.drafts {
    (wording, small_print) = @admit(draft, field.kind) catch obstacle {
      passed_over.push(obstacle)
      continue
    }

    @lines.push(Line { kind: field.kind, wording, passed_over })
    @small_print = small_print
    return none
  }

  passed_over
}

// Returns the draft's wording and all the small print that the ad would then have, or fails with
// the obstacle.
fn Ad.admit(self, draft: Draft, kind: FieldKind) -> (Wording, List<Finished>) {
  wording = match draft {
    :ready(wording) => wording
    :unfilled(unfilled) => fail Obstacle.unfilled(unfilled)
    :unfilled_notice(name, unfilled) => fail Obstacle.unfilled_notice(name, unfilled)
  }

  length = @placement.length(wording.text)
  if length > @placement.limit(kind) { fail Obstacle.too_long(wording.text, length) }
  if kind == :headline and @has_headline(wording) { fail Obstacle.repeated_headline(wording.text) }

  small_print = merge(@small_print, wording.small_print)
  needed = @placement.joined_length(small_print)
  if needed > @placement.small_print { fail Obstacle.small_print_too_long(wording.text, needed) }

  (wording, small_print)
}

fn Ad.has_headline(self, wording: Wording) -> Bool {
  @lines.any(line => line.kind == :headline and line.wording.key == wording.key)
}

fn merge(texts: [Finished], more: [Finished]) -> List<Finished> {
  claim result == merged(texts, more)
  claim every text in texts { result.has(text) }
  claim every text in more { result.has(text) }

  var all = copy texts
  for text in more { _ = all.push_unique(text) }
  all
}
