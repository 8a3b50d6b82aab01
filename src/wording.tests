import ./helpers { draft_in, notice_of }

fn drafted(source: Str, tags: List<Text> = []) -> Draft {
  notices = [
    notice_of("local", `{town} store only.`, [`only in {town}`, `{ends}`]),
    notice_of("finance", "Subject to status.", ["0% APR", "loan", "分割"]),
    notice_of("sale", `Ends {ends}.`),
  ]

  cells: Cells = Map.of_pairs([
    ("town", :value("Ely")),
    ("offer", :value("0% APR")),
    ("ends", :unusable(:blank)),
  ])
  draft_in(RowContext(notices, cells), source, tags)
}

fn small_print_for(source: Str, tags: List<Text> = []) -> Text {
  :ready(wording) = drafted(source, tags) else panic("the draft isn't ready")
  wording.small_print.join("|")
}

test "a wording gets the small print that it's tagged with, filled in" {
  expect small_print_for("Sofas") == ""
  expect small_print_for("Sofas", ["local"]) == "Ely store only."
  expect small_print_for("Sofas", ["finance", "local", "local"])
    == "Ely store only.|Subject to status."
}

test "a trigger calls for small print without a tag, however it's typed" {
  source = each(
    "0% APR",
    "Now 0%\u{a0}apr™",
    "Was 10% APR, now 0% APR",
    "Cheap loans",
    "ソファを分割払いで",
    `Sofas at {offer}`,
  )

  expect small_print_for(source) == "Subject to status."
  expect small_print_for(source, ["finance"]) == "Subject to status."
}

test "a trigger isn't found in the middle of a number" { expect small_print_for("10% APR") == "" }

test "a trigger's slots are filled from the same row" {
  expect small_print_for(`Only in {town}`) == "Ely store only."
  expect small_print_for("Only in stores") == ""
}

test "a blank cell stops a wording, even if only its small print uses the cell" {
  unfilled = Unfilled { slot: "ends", flaw: :blank }
  expect drafted(`Until {ends}`) == :unfilled(unfilled)
  expect drafted("Half price", ["sale"]) == :unfilled_notice("sale", unfilled)
}
