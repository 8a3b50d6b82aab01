import ./template

fn parsed(source: Str) -> Template { template.parse(source, ["town", "offer", "ends"], 1) }

fn drafted(source: Str, tags: List<Text> = []) -> Draft {
  notices = [
    Notice {
      name: "local",
      template: parsed(`{town} store only.`),
      triggers: [parsed(`only in {town}`), parsed(`{ends}`)],
    },
    Notice {
      name: "finance",
      template: parsed("Subject to status."),
      triggers: [parsed("0% APR"), parsed("loan"), parsed("分割")],
    },
    Notice { name: "sale", template: parsed(`Ends {ends}.`) },
  ]

  cells: Cells = Map.of_pairs([
    ("town", :value("Ely")),
    ("offer", :value("0% APR")),
    ("ends", :unusable(:blank)),
  ])
  draft(Alternative { template: parsed(source), tags }, notices, cells)
}

fn small_print_for(source: Str, tags: List<Text> = []) -> Text {
  :ready(wording) = drafted(source, tags) else panic("the draft isn't ready")
  wording.small_print.join("|")
}

test "a wording gets the small print that it's tagged with, filled in" {
  expect small_print_for("Sofas") == ""
  expect small_print_for("Sofas", ["local"]) == "Ely store only."
  expect small_print_for("Sofas", ["finance", "local", "local"])
    == "Ely store only.|Subject to status."
}

test "a trigger calls for small print without a tag, however it's typed" {
  source = each(
    "0% APR",
    "Now 0%\u{a0}apr™",
    "Was 10% APR, now 0% APR",
    "Cheap loans",
    "ソファを分割払いで",
    `Sofas at {offer}`,
  )

  expect small_print_for(source) == "Subject to status."
  expect small_print_for(source, ["finance"]) == "Subject to status."
}

test "a trigger isn't found in the middle of a number" { expect small_print_for("10% APR") == "" }

test "a trigger's slots are filled from the same row" {
  expect small_print_for(`Only in {town}`) == "Ely store only."
  expect small_print_for("Only in stores") == ""
}

test "a blank cell stops a wording, even if only its small print uses the cell" {
  unfilled = Unfilled { slot: "ends", flaw: :blank }
  expect drafted(`Until {ends}`) == :unfilled(unfilled)
  expect drafted("Half price", ["sale"]) == :unfilled_notice("sale", unfilled)
}

test "texts that read the same have the same key" {
  variant =
    each("CAFÉ SALE", " café \u{a0}sale", "cafe\u{301} sale", "café ＳＡＬＥ", "café sa\u{ad}le")
  expect comparison_key(variant) == "café sale"
}

test "accents and punctuation tell texts apart" {
  expect comparison_key(each("cafe sale", "café sale!")) != comparison_key("café sale")
}
