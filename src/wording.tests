import ./template

fn parsed(source: Str) -> Template { template.parse(source, ["town", "ends"], 1) }

// Drafts for a row whose town is Ely, and whose end date is blank.
fn drafted(source: Str, tags: List<Text> = []) -> Draft {
  notices = [
    Notice { name: "local", template: parsed(`{town} store only.`) },
    Notice { name: "finance", template: parsed("Subject to status.") },
    Notice { name: "sale", template: parsed(`Ends {ends}.`) },
  ]

  cells: Cells = Map.of_pairs([("town", :value("Ely")), ("ends", :unusable(:blank))])
  draft(Alternative { template: parsed(source), tags }, notices, cells)
}

fn small_print_for(source: Str, tags: List<Text> = []) -> Text {
  :ready(wording) = drafted(source, tags) else panic("the draft isn't ready")
  wording.small_print.join("|")
}

test "a wording gets the small print that it's tagged with, filled in" {
  expect small_print_for("Sofas") == ""
  expect small_print_for("Sofas", ["local"]) == "Ely store only."
  expect small_print_for("Sofas", ["finance", "local", "local"])
    == "Ely store only.|Subject to status."
}

test "a blank cell stops a wording, even if only its small print uses the cell" {
  unfilled = Unfilled { slot: "ends", flaw: :blank }
  expect drafted(`Until {ends}`) == :unfilled(unfilled)
  expect drafted("Half price", ["sale"]) == :unfilled_notice("sale", unfilled)
}

test "texts that read the same have the same key" {
  variant =
    each("CAFÉ SALE", " café \u{a0}sale", "cafe\u{301} sale", "café ＳＡＬＥ", "café sa\u{ad}le")
  expect comparison_key(variant) == "café sale"
}

test "accents and punctuation tell texts apart" {
  expect comparison_key(each("cafe sale", "café sale!")) != comparison_key("café sale")
}
