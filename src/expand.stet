// Makes every ad in the deck for every listing and placement.
part proofs/expand

import ./ad { Ad, Candidates, Carrier, Line, Obstacle, SmallPrintPlace, fits, small_print_of }
import ./brand { Brand }
import ./deck { AdCopy, Deck, Field }
import ./layout { Column, Layout }
import ./outcome { Outcome }
import ./placement { Placement }
import ./proof_sheet { Made, ProofSheet }
import ./tables { Listing }
import ./template { Cells, Template }
import ./upload { Upload, ad_row, header_row }
import ./wording { Draft, Notice, RowContext, Trigger, finds, is_listed }

// `made` is only for the claims, which tie both outputs to the same list of ads.
pub type Expansion {
  pub readonly upload: Upload,
  pub readonly proof_sheet: ProofSheet,
  pub readonly unused: List<Trigger> = [],  // The phrases that found nothing, in the copy's order.
  pub readonly branded_ads: Int = 0,
  pub readonly made: ProofOnly<List<Made>> = proof_only([]),
}
  claim @upload.text.bytes
    == header_row(@upload.layout.columns) + rows(@upload.layout.columns, @made)
  claim @proof_sheet.shows(@made)
  claim @branded_ads
    == @made.count(made => made.outcome is :complete(ad) and ad.branded is not none)

// A row for each complete ad, and nothing for a withheld one.
spec fn rows(columns: [Column], ads: [Made]) -> [u8] {
  ads.flat_map(made => if made.outcome is :complete(ad) {
    ad_row(columns, made.ad_copy.name, made.listing, ad)
  } else {
    []
  })
}

// An ad that the inputs ask for.
spec data Order { ad_copy: AdCopy, listing: Listing, placement: Placement }

spec fn order_of(made: Made) -> Order {
  placement = match made.outcome {
    :complete(ad) | :withheld(ad, _) => ad.placement
    :unfillable(placement, _) => placement
  }

  Order { ad_copy: made.ad_copy, listing: made.listing, placement }
}

spec fn orders(ads: [AdCopy], listings: [Listing]) -> [Order] {
  ads.flat_map(ad_copy => orders_for_ad(ad_copy, listings))
}

spec fn orders_for_ad(ad_copy: AdCopy, listings: [Listing]) -> [Order] {
  listings.flat_map(listing => ad_copy.placements.map(placement => Order {
    ad_copy,
    listing,
    placement,
  }))
}

spec fn are_right(ads: [Made], layout: Layout, notices: [Notice], brand: Brand?) -> Bool {
  every made in ads {
    any row: RowContext {
      row.is_for(notices, made.listing.cells)
        and is_right(made.outcome, made.ad_copy.fields, order_of(made).placement, layout, row)
        and is_branded_right(made.outcome, brand, row)
    }
  }
}

// Only an exported ad gets the brand, and only if there is one.
spec fn is_branded_right(outcome: Outcome, brand: Brand?, row: RowContext) -> Bool {
  opaque
  match outcome {
    :complete(ad) if brand is some(name) => name.is_applied_to(ad, row)
    :complete(ad) | :withheld(ad, _) => ad.branded is none
    :unfillable(_, _) => true
  }
}

// In some row, the phrase finds some wording of some ad, whether or not that wording was chosen.
spec fn is_used(phrase: Template, ads: [AdCopy], listings: [Listing]) -> Bool {
  any ad_copy in ads {
    any listing in listings { is_used_in(phrase, ad_copy, listing.cells) }
  }
}

spec fn is_used_in(phrase: Template, ad_copy: AdCopy, cells: Cells) -> Bool {
  opaque
  any field in ad_copy.fields {
    any alternative in field.alternatives { finds(phrase, alternative, cells) }
  }
}

pub fn all(deck: Deck, listings: [Listing], layout: Layout, brand: Brand? = none) -> Expansion {
  proved require layout.covers(deck)
  claim result.upload.layout == layout

  // Each ad is made once for each listing and each of its placements, in that order.
  claim identical(result.made.map(made => order_of(made)), orders(deck.ads, listings))
  claim are_right(result.made, layout, deck.notices, brand)
  claim result.unused == deck.notices
    .flat_map(notice => notice.triggers)
    .filter(trigger => not is_used(trigger.template, deck.ads, listings))

  var expansion = Expansion { upload: Upload(layout), proof_sheet: ProofSheet() }
  no_cells: Cells = Map()
  var row = RowContext(deck.notices, no_cells), used = Set<Template>()
  for i, ad_copy in deck.ads {
    invariant identical(row.notices, deck.notices)
    invariant identical(expansion.made.map(made => order_of(made)), orders(deck.ads[..i], listings))
    invariant every phrase: Template {
      used.has(phrase)
        == (is_listed(phrase, deck.notices) and is_used(phrase, deck.ads[..i], listings))
    }

    for j, listing in listings {
      invariant identical(row.notices, deck.notices)
      invariant identical(
        expansion.made.map(made => order_of(made)),
        orders(deck.ads[..i], listings) + orders_for_ad(ad_copy, listings[..j]),
      )
      invariant every phrase: Template {
        used.has(phrase)
          == (is_listed(phrase, deck.notices)
            and (is_used(phrase, deck.ads[..i], listings)
              or any k in 0..j { is_used_in(phrase, ad_copy, listings[k].cells) }))
      }

      row = row.moved_to(listing.cells)
      expansion.add_each_placement(ad_copy, listing, row, brand, edit used)
    }
  }

  triggers = deck.notices.flat_map(notice => notice.triggers)
  prove every trigger in triggers { is_listed(trigger.template, deck.notices) }
  prove every trigger in triggers {
    used.has(trigger.template) == is_used(trigger.template, deck.ads, listings)
  }

  expansion.unused = triggers.filter(trigger => not used.has(trigger.template))
  expansion
}

fn Expansion.add_each_placement(
  edit self,
  ad_copy: AdCopy,
  listing: Listing,
  row: RowContext,
  brand: Brand?,
  edit used: Set<Template>,
) {
  proved require identical(row.cells, listing.cells)
  proved require ad_copy.placements.is_empty() or @upload.layout.has_room_for(ad_copy)
  proved require are_right(@made, @upload.layout, row.notices, brand)
  claim identical(
    @made.map(made => order_of(made)),
    (old @made).map(made => order_of(made))
      + ad_copy.placements.map(placement => Order { ad_copy, listing, placement }),
  )
  claim are_right(@made, @upload.layout, row.notices, brand)
  claim @upload.layout == old @upload.layout
  claim every phrase: Template {
    used.has(phrase)
      == ((old used).has(phrase)
        or (is_listed(phrase, row.notices) and is_used_in(phrase, ad_copy, listing.cells)))
  }

  for at, outcome in outcomes(ad_copy, @upload.layout, row, brand, edit used) {
    invariant identical(
      @made.map(made => order_of(made)),
      (old @made).map(made => order_of(made))
        + ad_copy.placements[..at].map(placement => Order { ad_copy, listing, placement }),
    )
    invariant are_right(@made, @upload.layout, row.notices, brand)

    @add(ad_copy, listing, outcome)
  }
}

fn Expansion.add(edit self, ad_copy: AdCopy, listing: Listing, outcome: Outcome) {
  proved require @upload.layout.has_room_for(ad_copy)
  proved require if outcome is :complete(ad) {
    ad.lines.map(line => line.kind) == ad_copy.fields.map(field => field.kind)
      and ad.small_print_place == @upload.layout.small_print_place()
      and ad.can_export_small_print()
      and @upload.layout.can_fill(listing.cells)
  }

  claim identical(@made, old @made + [Made { ad_copy, listing, outcome }])
  claim @upload.layout == old @upload.layout

  if outcome is :complete(ad) {
    @upload.add(ad_copy.name, listing, ad)
    if ad.branded is not none { @branded_ads += 1 }
  }

  @proof_sheet.add(ad_copy, listing, outcome)
  @made = proof_only(@made + [Made { ad_copy, listing, outcome }])
}

// The carrier is the small print's own column, or else has the drafts of the ad's first
// description.
spec fn is_carrier_of(
  carrier: Carrier,
  fields: [Field],
  place: SmallPrintPlace,
  row: RowContext,
) -> Bool {
  :description(drafts) = carrier else return place == :own_column
  alternatives = fields.first_where(field => field.kind == :description)?.alternatives else []
  place == :in_description
    and drafts.size == alternatives.size
    and every i, draft in drafts { draft.is_of(alternatives[i], row) }
}

// None of the field's first alternatives fits after the `earlier` lines, each for the reason given.
spec fn rules_out(
  obstacles: [Obstacle],
  field: Field,
  earlier: [Line],
  placement: Placement,
  carrier: Carrier,
  row: RowContext,
) -> Bool {
  opaque
  obstacles.size <= field.alternatives.size and every i, obstacle in obstacles {
    any draft: Draft {
      draft.is_of(field.alternatives[i], row)
        and not fits(draft, field.kind, earlier, placement, carrier)
        and obstacle.is_true_of(draft, field.kind, earlier, placement, carrier)
    }
  }
}

// Each line is the writer's earliest alternative for its field that fits.
spec fn has_earliest_fits(ad: Ad, fields: [Field], carrier: Carrier, row: RowContext) -> Bool {
  ad.lines.size <= fields.size and every i, line in ad.lines {
    line.kind == fields[i].kind
      and fields[i].alternatives.get(line.passed_over.size) is some(alternative)
      and line.wording.is_drafted_from(alternative, row)
      and fits(:ready(line.wording), line.kind, ad.lines[..i], ad.placement, carrier)
      and rules_out(line.passed_over, fields[i], ad.lines[..i], ad.placement, carrier, row)
  }
}

// An ad is withheld over the layout just if a data slot has no value, and for reasons that are
// true.
spec fn is_right(
  outcome: Outcome,
  fields: [Field],
  placement: Placement,
  layout: Layout,
  row: RowContext,
) -> Bool {
  opaque
  if outcome is :unfillable(its_placement, columns) {
    its_placement == placement
      and not layout.can_fill(row.cells)
      and not columns.is_empty()
      and every column in columns { layout.lacks(column, row.cells) }
  } else {
    layout.can_fill(row.cells)
      and is_composed(outcome, fields, placement, layout.small_print_place(), row)
  }
}

// An ad has a line for every field, and just their small print. It's withheld only if choosing in
// order leads to a field where none of the writer's alternatives fits.
spec fn is_composed(
  outcome: Outcome,
  fields: [Field],
  placement: Placement,
  place: SmallPrintPlace,
  row: RowContext,
) -> Bool {
  opaque
  any carrier: Carrier {
    is_carrier_of(carrier, fields, place, row) and match outcome {
      :complete(ad) => ad.placement == placement
        and ad.small_print_place == place
        and has_earliest_fits(ad, fields, carrier, row)
        and ad.lines.size == fields.size
        and ad.small_print == small_print_of(ad.lines)
        and ad.can_export_small_print()
      :withheld(ad, obstacles) => ad.placement == placement
        and ad.small_print_place == place
        and has_earliest_fits(ad, fields, carrier, row)
        and fields.get(ad.lines.size) is some(stuck)
        and obstacles.size == stuck.alternatives.size
        and rules_out(obstacles, stuck, ad.lines, placement, carrier, row)
      :unfillable(_, _) => false
    }
  }
}

// Returns an outcome for each of the ad's placements, and adds the phrases that it finds to `used`.
fn outcomes(
  ad_copy: AdCopy,
  layout: Layout,
  row: RowContext,
  brand: Brand?,
  edit used: Set<Template>,
) -> List<Outcome> {
  claim result.size == ad_copy.placements.size
  claim every at, outcome in result {
    is_right(outcome, ad_copy.fields, ad_copy.placements[at], layout, row)
      and is_branded_right(outcome, brand, row)
  }

  claim every phrase: Template {
    used.has(phrase)
      == ((old used).has(phrase)
        or (is_listed(phrase, row.notices) and is_used_in(phrase, ad_copy, row.cells)))
  }

  fields = draft_fields(ad_copy, row, edit used)

  // This comes after the drafting, since a row that's withheld still counts toward `used`.
  unfilled = layout.unfilled_columns(row.cells)
  if not unfilled.is_empty() {
    return ad_copy.placements.map(placement => Outcome.unfillable(placement, unfilled))
  }

  place = layout.small_print_place()
  ad_copy.placements.map(placement => {
    var outcome = Outcome.of(ad.compose(fields, placement, place))
    proof composed_ad_is_right(fields, ad_copy.fields, placement, place, row)
    if brand is some(name) and edit outcome is :complete(chosen) { name.add_to(edit chosen, row) }

    outcome
  })
}

fn draft_fields(ad_copy: AdCopy, row: RowContext, edit used: Set<Template>) -> List<Candidates> {
  claim result.size == ad_copy.fields.size
  claim every i, field in ad_copy.fields { is_drafted(result[i], field, row) }
  claim every phrase: Template {
    used.has(phrase)
      == ((old used).has(phrase)
        or (is_listed(phrase, row.notices) and is_used_in(phrase, ad_copy, row.cells)))
  }

  ad_copy.fields.map(field => Candidates {
    kind: field.kind,
    drafts: field.alternatives.map(alternative => wording.draft(alternative, row, edit used)),
  })
}
