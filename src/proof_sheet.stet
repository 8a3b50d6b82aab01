// The sheet that tells the writer which ads were withheld or needed a fallback, and why.
part proof_sheet_spec

import ./ad { Ad, Obstacle }
import ./deck { AdCopy, Field }
import ./export { exported, exported_text, line_number }
import ./layout { UnfilledColumn }
import ./outcome { Outcome }
import ./placement { FieldKind, Placement }
import ./tables { Listing }
import ./template { Unfilled }

type Section { ads: Int = 0, text: Text = "" }

fn Section.add(edit self, entry: Str) {
  @ads += 1
  @text.add("\n{entry}")
}

pub type ProofSheet { first_choices: Int, fallbacks: Section, withheld: Section }

pub fn ProofSheet.new() -> ProofSheet {
  claim result.shows([])

  ProofSheet { first_choices: 0, fallbacks: Section {}, withheld: Section {} }
}

pub fn ProofSheet.add(edit self, ad_copy: AdCopy, listing: Listing, outcome: Outcome) {
  spec made = Made { ad_copy, listing, outcome }
  claim @withheld.text.bytes == (old @withheld.text).bytes + made.withheld_entry()
  claim @fallbacks.text.bytes == (old @fallbacks.text).bytes + made.fallback_entry()
  claim @withheld.ads == old @withheld.ads + if made.is_withheld() { 1 } else { 0 }
  claim @fallbacks.ads == old @fallbacks.ads + if made.has_fallback() { 1 } else { 0 }
  claim @first_choices + @fallbacks.ads + @withheld.ads
    == old @first_choices + old @fallbacks.ads + old @withheld.ads + 1

  match outcome {
    :complete(ad) if ad.lines.all(line => line.passed_over.is_empty()) => @first_choices += 1
    :complete(ad) => {
      var entry = describe_lines(ad_copy, listing, ad)
      if not ad.small_print.is_empty() { entry.add("  Small print: {ad.small_print.join(" ")}\n") }
      @fallbacks.add(entry)
    }
    :withheld(ad, obstacles) => {
      stuck = ad.lines.size
      var entry = describe_lines(ad_copy, listing, ad)
      entry.add("  {label(ad_copy.fields, stuck)} has no wording that fits\n")
      entry.add(describe_obstacles(ad_copy.fields[stuck], obstacles, ad.placement))
      @withheld.add(entry)
    }
    :unfillable(placement, columns) =>
      @withheld.add(describe_ad(ad_copy, listing, placement) + describe_columns(columns))
  }
}

pub fn ProofSheet.has_withheld(self) -> Bool { @withheld.ads > 0 }

pub fn ProofSheet.summary(self) -> Text {
  claim result.bytes == @totals()

  exported = (@first_choices + @fallbacks.ads).with_noun("ad", "ads")
  withheld = @withheld.ads.with_noun("ad", "ads")
  "{exported} exported, {@fallbacks.ads.with_commas()} with fallbacks. {withheld} withheld."
}

pub fn ProofSheet.write<E>(self, add: fn([u8]) fails E) {
  add("{@summary()}\n")
  if @withheld.ads > 0 { add("\nWITHHELD\n") }
  add(@withheld.text)
  if @fallbacks.ads > 0 { add("\nEXPORTED WITH FALLBACKS\n") }
  add(@fallbacks.text)
}

// All that `write` writes. It's for claims and tests, since a run can't spare the memory.
pub fn ProofSheet.written(self) -> List<u8> {
  claim result == @contents()

  var bytes = List<u8>()
  @write(piece => bytes.extend(piece))
  bytes
}

fn describe_ad(ad_copy: AdCopy, listing: Listing, placement: Placement) -> Text {
  claim result.bytes == title(ad_copy, listing, placement)

  var text = "{ad_copy.name} / {placement.name} / {listing.town} / {listing.product}"
  text.add(" (data line {listing.line})\n")
  text
}

fn describe_columns(columns: [UnfilledColumn]) -> Text {
  claim result.bytes == columns.flat_map(column => unfilled_line(column))

  var lines = ""
  for column in columns {
    lines.add("  {column.heading} can't be filled: {describe_slot(column.unfilled)}\n")
  }

  lines
}

fn describe_lines(ad_copy: AdCopy, listing: Listing, ad: Ad) -> Text {
  claim result.bytes == title(ad_copy, listing, ad.placement) + chosen_lines(ad_copy.fields, ad)

  var text = describe_ad(ad_copy, listing, ad.placement)
  for at, line in ad.lines {
    invariant text.bytes
      == title(ad_copy, listing, ad.placement)
        + range_list(0, at).flat_map(i => chosen_line(ad_copy.fields, ad, i))

    spec before = text
    text.add("  {label(ad_copy.fields, at)}: {exported_text(ad, at)}\n")
    text.add(describe_obstacles(ad_copy.fields[at], line.passed_over, ad.placement))
    prove text.bytes == before.bytes + chosen_line(ad_copy.fields, ad, at)
  }

  text
}

// The heading of this field's column in the standard layout.
fn label(fields: [Field], at: Int) -> Text {
  claim result.bytes == column_name(fields, at)

  kind = fields[at].kind
  kind.heading(fields[..=at].count(field => field.kind == kind))
}

fn describe_obstacles(field: Field, obstacles: [Obstacle], placement: Placement) -> Text {
  claim result.bytes == rejections(field, obstacles, placement)

  var lines = ""
  for at, obstacle in obstacles {
    invariant lines.bytes
      == range_list(0, at).flat_map(i => rejection_line(field, obstacles, i, placement))

    spec before = lines
    written = field.alternatives[at].template
    lines.add(match obstacle {
      :unfilled(unfilled) => rejection(written.source(), describe_slot(unfilled))
      :unfilled_notice(name, unfilled) =>
        rejection(written.source(), "in its small print [{name}], {describe_slot(unfilled)}")
      :too_long(text, length) =>
        rejection(text, "its length is {length}, and the limit is {placement.limit(field.kind)}")
      :repeated_headline(text) => rejection(text, "it repeats an earlier headline")
      :small_print_too_long(text, length) => rejection(
        text,
        "the small print would come to {length}, and the limit is {placement.small_print}",
      )
      :description_overflows(text, length) => not_carried(
        text,
        "together they'd come to {length}, and the limit is {placement.description}",
      )
      :no_description_fits(text) => not_carried(text, "none of its wordings would fit")
      :no_description(text) => not_carried(text, "the ad has no description")
    })

    prove lines.bytes == before.bytes + rejection_line(field, obstacles, at, placement)
  }

  lines
}

fn rejection(wording: Str, reason: Str) -> Text { "    not \"{wording}\": {reason}\n" }

fn not_carried(wording: Str, reason: Str) -> Text {
  rejection(wording, "Description 1 couldn't carry the small print: {reason}")
}

fn describe_slot(unfilled: Unfilled) -> Text { "\{{unfilled.slot}} {unfilled.flaw.phrase}" }
