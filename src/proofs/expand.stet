// Lemmas that lead from one ad's drafts to the writer's alternatives.
part of expand

spec fn is_drafted(candidates: Candidates, field: Field, notices: [Notice], cells: Cells) -> Bool {
  candidates.kind == field.kind
    and candidates.drafts.size == field.alternatives.size
    and every i, draft in candidates.drafts { draft.is_of(field.alternatives[i], notices, cells) }
}

// `compose` chooses among drafts. This carries its claims over to the writer's alternatives.
proof fn composed_ad_is_right(
  drafted: [Candidates],
  fields: [Field],
  placement: Placement,
  notices: [Notice],
  cells: Cells,
) {
  require drafted.size == fields.size
  require every i, field in fields { is_drafted(drafted[i], field, notices, cells) }
  claim if ad.compose(drafted, placement) returns outcome {
    is_right(outcome, fields, placement, notices, cells)
  }

  if ad.compose(drafted, placement) returns outcome {
    spec made = match outcome {
      :complete(made) | :withheld(made, _) => made
    }

    prove every i, line in made.lines {
      rules_out(line.passed_over, fields[i], made.lines[..i], placement, notices, cells)
    } by {
      drafts_are_ruled_out(
        line.passed_over,
        drafted[i],
        fields[i],
        made.lines[..i],
        placement,
        notices,
        cells,
      )
    }

    prove has_earliest_fits(made, fields, notices, cells)
    if outcome is :withheld(_, obstacles) {
      spec stuck = made.lines.size
      drafts_are_ruled_out(
        obstacles,
        drafted[stuck],
        fields[stuck],
        made.lines,
        placement,
        notices,
        cells,
      )
    }
  }
}

proof fn drafts_are_ruled_out(
  obstacles: [Obstacle],
  drafted: Candidates,
  field: Field,
  earlier: [Line],
  placement: Placement,
  notices: [Notice],
  cells: Cells,
) {
  require is_drafted(drafted, field, notices, cells),
    explains(obstacles, drafted, earlier, placement)
  claim rules_out(obstacles, field, earlier, placement, notices, cells)

  prove every i in 0..obstacles.size { not fits(drafted.drafts[i], field.kind, earlier, placement) }
}
