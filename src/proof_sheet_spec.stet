// What the proof sheet has to say of each ad. Only claims use this.
part of proof_sheet

// An outcome, with the copy and the row that it came from.
pub spec data Made { ad_copy: AdCopy, listing: Listing, outcome: Outcome }

pub spec fn Made.is_withheld(self) -> Bool { @outcome is not :complete(_) }

spec fn Made.has_fallback(self) -> Bool {
  @outcome is :complete(ad) and any line in ad.lines { line.passed_over.size > 0 }
}

// The sheet counts each of these ads once, and has an entry for just those that were withheld or
// needed a fallback, in order.
pub spec fn ProofSheet.shows(self, ads: [Made]) -> Bool {
  @withheld.text.bytes == ads.flat_map(made => made.withheld_entry())
    and @fallbacks.text.bytes == ads.flat_map(made => made.fallback_entry())
    and @withheld.ads == ads.count(made => made.is_withheld())
    and @fallbacks.ads == ads.count(made => made.has_fallback())
    and @first_choices + @fallbacks.ads + @withheld.ads == ads.size
}

pub spec fn ProofSheet.contents(self) -> [u8] {
  @totals()
    + "\n".bytes
    + (if @withheld.ads > 0 { "\nWITHHELD\n".bytes } else { [] })
    + @withheld.text.bytes
    + (if @fallbacks.ads > 0 { "\nEXPORTED WITH FALLBACKS\n".bytes } else { [] })
    + @fallbacks.text.bytes
}

pub spec fn ProofSheet.totals(self) -> [u8] {
  number_of_ads(@first_choices + @fallbacks.ads)
    + " exported, ".bytes
    + decimal_with_commas(@fallbacks.ads)
    + " with fallbacks. ".bytes
    + number_of_ads(@withheld.ads)
    + " withheld.".bytes
}

spec fn number_of_ads(count: Int) -> [u8] {
  decimal_with_commas(count) + if count == 1 { " ad".bytes } else { " ads".bytes }
}

spec fn Made.withheld_entry(self) -> [u8] {
  opaque
  if @outcome is :unfillable(placement, columns) {
    return "\n".bytes
      + title(@ad_copy, @listing, placement)
      + columns.flat_map(column => unfilled_line(column))
  }

  :withheld(ad, obstacles) = @outcome else return []
  stuck = @ad_copy.fields.get(ad.lines.size) else return []
  "\n".bytes
    + title(@ad_copy, @listing, ad.placement)
    + chosen_lines(@ad_copy.fields, ad)
    + "  ".bytes
    + column_name(@ad_copy.fields, ad.lines.size)
    + " has no wording that fits\n".bytes
    + rejections(stuck, obstacles, ad.placement)
}

spec fn Made.fallback_entry(self) -> [u8] {
  opaque
  :complete(ad) = @outcome else return []
  if not @has_fallback() { return [] }
  lines = "\n".bytes + title(@ad_copy, @listing, ad.placement) + chosen_lines(@ad_copy.fields, ad)
  if ad.small_print.is_empty() { return lines }
  lines + "  Small print: ".bytes + ad.small_print.map(text => text.bytes).join(" ") + "\n".bytes
}

spec fn title(ad_copy: AdCopy, listing: Listing, placement: Placement) -> [u8] {
  opaque
  "{ad_copy.name} / {placement.name} / {listing.town} / {listing.product}".bytes
    + " (data line {listing.line})\n".bytes
}

spec fn unfilled_line(column: UnfilledColumn) -> [u8] {
  cell = column.unfilled
  "  {column.heading} can't be filled: \{{cell.slot}} {cell.flaw.phrase}\n".bytes
}

spec fn chosen_lines(fields: [Field], ad: Ad) -> [u8] {
  range_list(0, ad.lines.size).flat_map(at => chosen_line(fields, ad, at))
}

spec fn chosen_line(fields: [Field], ad: Ad, at: Int) -> [u8] {
  opaque
  field = fields.get(at) else return []
  line = ad.lines.get(at) else return []
  "  ".bytes
    + column_name(fields, at)
    + ": ".bytes
    + exported(ad, line, line_number(ad, at))
    + "\n".bytes
    + rejections(field, line.passed_over, ad.placement)
}

spec fn column_name(fields: [Field], at: Int) -> [u8] {
  opaque
  kind = fields.get(at)?.kind else return []
  number = signed_decimal(fields[..at].count(field => field.kind == kind) + 1)
  if kind == :headline { "Headline ".bytes + number } else { "Description ".bytes + number }
}

// A line for each wording that was passed over, with its reason.
spec fn rejections(field: Field, obstacles: [Obstacle], placement: Placement) -> [u8] {
  range_list(0, obstacles.size).flat_map(at => rejection_line(field, obstacles, at, placement))
}

spec fn rejection_line(field: Field, obstacles: [Obstacle], at: Int, placement: Placement) -> [u8] {
  opaque
  obstacle = obstacles.get(at) else return []
  alternative = field.alternatives.get(at) else return []
  shown = match obstacle {
    :unfilled(_) | :unfilled_notice(_, _) => alternative.template.as_written()
    :too_long(text, _) | :repeated_headline(text) | :small_print_too_long(text, _) => text.bytes
    :description_overflows(text, _) | :no_description_fits(text) | :no_description(text) =>
      text.bytes
  }

  "    not \"".bytes + shown + "\": ".bytes + reason(obstacle, field.kind, placement) + "\n".bytes
}

spec fn reason(obstacle: Obstacle, kind: FieldKind, placement: Placement) -> [u8] {
  uncarried = "Description 1 couldn't carry the small print: ".bytes
  match obstacle {
    :unfilled(cell) => "\{{cell.slot}} {cell.flaw.phrase}".bytes
    :unfilled_notice(name, cell) =>
      "in its small print [{name}], \{{cell.slot}} {cell.flaw.phrase}".bytes
    :too_long(_, length) => "its length is {length}, and the limit is {placement.limit(kind)}".bytes
    :repeated_headline(_) => "it repeats an earlier headline".bytes
    :small_print_too_long(_, length) =>
      "the small print would come to {length}, and the limit is {placement.small_print}".bytes
    :description_overflows(_, length) =>
      uncarried + "together they'd come to {length}, and the limit is {placement.description}".bytes
    :no_description_fits(_) => uncarried + "none of its wordings would fit".bytes
    :no_description(_) => uncarried + "the ad has no description".bytes
  }
}
