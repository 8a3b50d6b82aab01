// Makes every ad in the deck for every listing and placement.
import ./ad { Ad, Candidates, Line, Obstacle, Outcome, fits, small_print_of }
import ./deck { AdCopy, Deck, Field }
import ./placement { Placement }
import ./proof_sheet { ProofSheet }
import ./tables { Listing }
import ./template { Cells }
import ./upload { Upload }
import ./wording { Notice }

pub data Expansion { upload: Upload, proof_sheet: ProofSheet }

pub fn all(deck: Deck, listings: [Listing]) -> Expansion {
  var expansion = Expansion { upload: Upload(deck), proof_sheet: ProofSheet() }
  for ad_copy in deck.ads {
    for listing in listings {
      for outcome in outcomes(ad_copy, deck.notices, listing.cells) {
        if outcome is :complete(ad) { expansion.upload.add(ad_copy.name, listing, ad) }
        expansion.proof_sheet.add(ad_copy, listing, outcome)
      }
    }
  }

  expansion
}

// None of the field's first alternatives fits after the `earlier` lines, each for the reason given.
spec fn rules_out(
  obstacles: [Obstacle],
  field: Field,
  earlier: [Line],
  placement: Placement,
  notices: [Notice],
  cells: Cells,
) -> Bool {
  obstacles.size <= field.alternatives.size and every i, obstacle in obstacles {
    draft = wording.draft(field.alternatives[i], notices, cells)
    draft.is_of(field.alternatives[i], notices, cells)
      and not fits(draft, field.kind, earlier, placement)
      and obstacle.is_true_of(draft, field.kind, earlier, placement)
  }
}

// Each line is the writer's earliest alternative for its field that fits.
spec fn has_earliest_fits(ad: Ad, fields: [Field], notices: [Notice], cells: Cells) -> Bool {
  ad.lines.size <= fields.size and every i, line in ad.lines {
    line.kind == fields[i].kind
      and fields[i].alternatives.get(line.passed_over.size) is some(alternative)
      and line.wording.is_drafted_from(alternative, notices, cells)
      and fits(:ready(line.wording), line.kind, ad.lines[..i], ad.placement)
      and rules_out(line.passed_over, fields[i], ad.lines[..i], ad.placement, notices, cells)
  }
}

// An ad has a line for every field, and just their small print. It's withheld only if choosing in
// order leads to a field where none of the writer's alternatives fits.
spec fn is_right(
  outcome: Outcome,
  fields: [Field],
  placement: Placement,
  notices: [Notice],
  cells: Cells,
) -> Bool {
  match outcome {
    :complete(ad) => ad.placement == placement
      and has_earliest_fits(ad, fields, notices, cells)
      and ad.lines.size == fields.size
      and ad.small_print == small_print_of(ad.lines)
    :withheld(ad, obstacles) => ad.placement == placement
      and has_earliest_fits(ad, fields, notices, cells)
      and fields.get(ad.lines.size) is some(stuck)
      and obstacles.size == stuck.alternatives.size
      and rules_out(obstacles, stuck, ad.lines, placement, notices, cells)
  }
}

// Returns an outcome for each of the ad's placements.
fn outcomes(ad_copy: AdCopy, notices: [Notice], cells: Cells) -> List<Outcome> {
  claim result.size == ad_copy.placements.size
  claim every at, outcome in result {
    is_right(outcome, ad_copy.fields, ad_copy.placements[at], notices, cells)
  }

  fields = ad_copy.fields.map(field => Candidates {
    kind: field.kind,
    drafts: field.alternatives.map(alternative => wording.draft(alternative, notices, cells)),
  })

  prove every i, field in ad_copy.fields {
    fields[i].kind == field.kind
      and fields[i].drafts.size == field.alternatives.size
      and every j, alternative in field.alternatives {
        fields[i].drafts[j] == wording.draft(alternative, notices, cells)
          and fields[i].drafts[j].is_of(alternative, notices, cells)
      }
  }

  ad_copy.placements.map(placement => ad.compose(fields, placement))
}
