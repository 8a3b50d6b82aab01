// Puts the client's name at the end of Headline 1, once an ad's wordings are chosen.
import ./ad { Ad, first_headline }
import ./readings { Readings, readings_of, readings_with_key }
import ./template { Finished, Template, Value }
import ./wording { Alternative, Draft, RowContext, Wording }

pub type Brand { name: Value, readings: Readings }
  claim readings_of(@name) returns _ and @readings == readings_of(@name)

// Fails with the name's Flaw.
pub fn read(raw: Str) -> Brand {
  name = template.read_value(raw)
  Brand { name, readings: readings_of(name) }
}

// The ad has Headline 1, " | " and the whole name just if that headline lacks the name, and the ad
// can take the result.
pub spec fn Brand.is_applied_to(self, ad: Ad, row: RowContext) -> Bool {
  opaque
  first = first_headline(ad.lines) else return ad.branded is none
  if @is_named_in(first.wording) { return ad.branded is none }
  any text: Finished {
    text.bytes == first.wording.text.bytes + " | ".bytes + @name.bytes and any draft: Draft {
      draft.is_of(as_typed(text), row)
        and if draft is :ready(whole) and can_take(ad, whole) {
          ad.branded == whole and whole.text == text
        } else {
          ad.branded is none
        }
    }
  }
}

spec fn Brand.is_named_in(self, headline: Wording) -> Bool {
  opaque
  any text in readings_with_key(headline.text, headline.key) {
    any reading in @readings { has_exactly(text.chars, reading.chars) }
  }
}

spec fn has_exactly(text: [Char], name: [Char]) -> Bool {
  any at in 0..text.size - name.size + 1 { text[at..at + name.size] == name }
}

// It isn't too long, repeats no headline, and calls for no small print that the ad doesn't have.
spec fn can_take(ad: Ad, branded: Wording) -> Bool {
  ad.placement.counted(branded.text) <= ad.placement.headline
    and not (any line in ad.lines { line.kind == :headline and line.wording.key == branded.key })
    and every text in branded.small_print { ad.small_print.has(text) }
}

// The brand is left off if Headline 1 already has the name, or if the result would be too long,
// repeat another headline, or call for small print that the ad doesn't have.
pub fn Brand.add_to(self, edit ad: Ad, row: RowContext) {
  proved require ad.branded is none
  claim @is_applied_to(ad, row) and ad.differs_only_in_brand(old ad)

  first = ad.lines.first_where(line => line.kind == :headline) else return
  if @appears_in(first.wording) { return }

  // The name may hold an offer, so the result is drafted like any wording. But it isn't one of the
  // writer's, so the phrases that find it don't count as used.
  var used = Set<Template>()
  draft = wording.draft(as_typed("{first.wording.text} | {@name}"), row, edit used)
  :ready(branded) = draft else return  // It calls for small print that this row can't fill.
  prove branded.text.bytes == first.wording.text.bytes + " | ".bytes + @name.bytes
  if ad.placement.length(branded.text) > ad.placement.headline { return }
  if ad.has_headline(branded) { return }
  if not branded.small_print.all(text => ad.small_print.has(text)) { return }
  ad.set_branded(branded)
}

fn Brand.appears_in(self, headline: Wording) -> Bool {
  claim result == @is_named_in(headline)

  readings_with_key(headline.text, headline.key)
    .any(text => @readings.any(reading => contains(text.chars, reading.chars)))
}

// Unlike a phrase's, a name's spaces and hyphens have to be there just as they are.
fn contains(text: [Char], name: [Char]) -> Bool {
  claim result == has_exactly(text, name)

  for at in 0..text.size - name.size + 1 {
    if text[at..at + name.size] == name { return true }
  }

  false
}

fn as_typed(text: Finished) -> Alternative {
  Alternative { template: Template { pieces: [:words(text)] } }
}
