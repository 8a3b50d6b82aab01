// Puts the client's name at the end of Headline 1, once an ad's wordings are chosen.
import ./ad { Ad, first_headline }
import ./readings { Readings, readings_of }
import ./template { Cells, Finished, Template, Value }
import ./wording { Alternative, Draft, Notice, RowContext }

pub type Brand { name: Value, readings: Readings }
  claim readings_of(@name) returns _ and @readings == readings_of(@name)

// Fails with the name's Flaw.
pub fn read(raw: Str) -> Brand {
  name = template.read_value(raw)
  Brand { name, readings: readings_of(name) }
}

// The ad has Headline 1, " | " and the whole name just if that headline lacks the name, and the ad
// can take the result.
pub spec fn Brand.is_applied_to(self, ad: Ad, row: RowContext) -> Bool {
  opaque
  first = first_headline(ad.lines) else return ad.branded is none
  if first.wording.has_name(@readings) { return ad.branded is none }
  any text: Finished {
    text.bytes == first.wording.text.bytes + " | ".bytes + @name.bytes and any draft: Draft {
      draft.is_of(as_typed(text), row)
        and if draft is :ready(whole) and ad.can_take(whole) {
          ad.branded == whole and whole.text == text
        } else {
          ad.branded is none
        }
    }
  }
}

pub fn Brand.add_to(self, edit ad: Ad, row: RowContext) {
  proved require ad.branded is none
  claim @is_applied_to(ad, row) and ad.differs_only_in_brand(old ad)

  first = ad.lines.first_where(line => line.kind == :headline) else return
  if first.wording.contains(@readings) { return }

  // The name may hold an offer, so the result is drafted like any wording. But it isn't one of the
  // writer's, so the phrases that find it don't count as used.
  var used = Set<Template>()
  draft = wording.draft(as_typed("{first.wording.text} | {@name}"), row, edit used)
  if draft is :ready(branded) { ad.offer_branded(branded) }
}

fn as_typed(text: Finished) -> Alternative {
  Alternative { template: Template { pieces: [:words(text)] } }
}
