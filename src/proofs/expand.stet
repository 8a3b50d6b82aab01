// The lemma that leads from one ad's drafts to the writer's alternatives.
part of expand

spec fn is_drafted(candidates: Candidates, field: Field, row: RowContext) -> Bool {
  candidates.kind == field.kind
    and candidates.drafts.size == field.alternatives.size
    and every i, draft in candidates.drafts { draft.is_of(field.alternatives[i], row) }
}

// `compose` chooses among drafts. This carries its claims over to the writer's alternatives.
proof fn composed_ad_is_right(
  drafted: [Candidates],
  fields: [Field],
  placement: Placement,
  place: SmallPrintPlace,
  row: RowContext,
) {
  require drafted.size == fields.size
  require every i, field in fields { is_drafted(drafted[i], field, row) }
  claim if ad.compose(drafted, placement, place) returns composed {
    is_composed(Outcome.of(composed), fields, placement, place, row)
  }

  spec carrier = ad.carrier_of(drafted, place)
  prove is_carrier_of(carrier, fields, place, row)
  if ad.compose(drafted, placement, place) returns composed {
    match composed {
      :complete(chosen) => prove has_earliest_fits(chosen, fields, carrier, row)
      :withheld(chosen, _) => prove has_earliest_fits(chosen, fields, carrier, row)
    }
  }
}
