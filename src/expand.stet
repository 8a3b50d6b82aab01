// Makes every ad in the deck for every listing and placement.
import ./ad { Candidates, Outcome }
import ./deck { AdCopy, Deck }
import ./proof_sheet { ProofSheet }
import ./tables { Listing }
import ./template { Cells }
import ./upload { Upload }
import ./wording { Notice }

pub data Expansion { upload: Upload, proof_sheet: ProofSheet }

pub fn all(deck: Deck, listings: [Listing]) -> Expansion {
  var expansion = Expansion { upload: Upload(deck), proof_sheet: ProofSheet() }
  for ad_copy in deck.ads {
    for listing in listings {
      for outcome in outcomes(ad_copy, deck.notices, listing.cells) {
        if outcome is :complete(ad) { expansion.upload.add(ad_copy.name, listing, ad) }
        expansion.proof_sheet.add(ad_copy, listing, outcome)
      }
    }
  }

  expansion
}

// Returns an outcome for each of the ad's placements.
fn outcomes(ad_copy: AdCopy, notices: [Notice], cells: Cells) -> List<Outcome> {
  claim result.size == ad_copy.placements.size

  // Each line of a complete ad is one of the writer's alternatives for that field.
  claim every at, outcome in result {
    if outcome is :complete(ad) {
      ad.placement == ad_copy.placements[at]
        and ad.lines.size == ad_copy.fields.size
        and every i, line in ad.lines {
          ad_copy.fields[i].alternatives.get(line.passed_over.size) is some(alternative)
            and line.kind == ad_copy.fields[i].kind
            and line.wording.is_drafted_from(alternative, notices, cells)
        }
    }
  }

  fields = ad_copy.fields.map(field => Candidates {
    kind: field.kind,
    drafts: field.alternatives.map(alternative => wording.draft(alternative, notices, cells)),
  })

  ad_copy.placements.map(placement => ad.compose(fields, placement))
}
