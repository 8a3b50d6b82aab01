// Puts the client's name at the end of Headline 1, once an ad's wordings are chosen.
import ./ad { Ad }
import ./template { Cells, Finished, Template, Value }
import ./wording { Alternative, Notice, comparison_key }

pub type Brand { name: Value, key: Text }

// Fails with the name's Flaw.
pub fn read(raw: Str) -> Brand {
  name = template.read_value(raw)
  Brand { name, key: comparison_key(name) }
}

pub fn Brand.add_to(self, edit ad: Ad, notices: [Notice], cells: Cells) {
  first = ad.lines.first_where(line => line.kind == :headline) else return
  if first.wording.key.contains(@key) { return }

  // The name may hold an offer, so the result is drafted like any wording. But it isn't one of the
  // writer's, so the phrases that find it don't count as used.
  var used = Set<Template>()
  draft = wording.draft(as_typed("{first.wording.text} | {@name}"), notices, cells, edit used)
  if draft is :ready(branded) { ad.offer_branded(branded) }
}

fn as_typed(text: Finished) -> Alternative {
  Alternative { template: Template { pieces: [:words(text)] } }
}
