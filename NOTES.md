# Notes

## Rules that must always hold
1. Each field uses my earliest wording that fits, and an ad is withheld only if a field has none, or
   a data slot in my layout has no value in its row.
2. My words are exported exactly as I typed them, accents and all, and never cut. Only their slots
   are filled, and only small print or the brand is put after them.
3. Nothing is longer than its placement allows, counting wide characters as that placement does. That
   includes a description with small print inside it, and a headline with the brand. A layout's cells
   with no copy slot have no limit.
4. An offer never appears without its small print, whatever its case or accents and however it's
   spaced or hyphenated, within README.md's rules for finding a phrase. Setting accents aside never
   loses an offer that would be found with them. A phrase that a line shows letter for letter is
   found, whatever separate character follows it, unless it starts in the middle of a number. A
   layout's cells with no copy slot aren't searched.
5. No exported ad has an unfilled slot. No slot of it, of its small print or of its row is filled
   with a spreadsheet error from the data.
6. No exported ad has the same headline twice.
7. The proof sheet shows me every fallback and every withheld ad.
8. I'm warned of every unused `when:`, and of no other, with or without `--only`.
9. Whatever the layout, an exported ad's row has each of its lines once, and all its small print,
   whole.
10. The brand is added whole or not at all, and only to an exported ad's Headline 1. It never causes
    a fallback or costs me an ad.
11. No run leaves its proof sheet beside another run's table, with links or without. One that's cut
    short may leave no upload.csv.

## Other rules
These are the rules that neither SPEC.md nor README.md gives.

### Reading the inputs
- A slot that names no column is a mistake, and so is an unknown tag, placement or small print. The
  first mistake stops the run, and leaves any earlier output as it was.
- A line ends at LF or CR LF. A comment with any other line break inside it, such as a lone CR, is a
  mistake, since it would hide what looks like the next line.
- An ad can't contain a brace, so a platform's own `{keyword}` insertion can't be written.
- A cell is trimmed, and otherwise used as written, so a price needs its own currency sign. One that
  has a brace or a control character has no value, like a blank one.
- A cell or the brand is trimmed before it's checked. One that's all invisible is blank, and a
  full-width brace is a brace. A brand that isn't UTF-8 is a mistake.
- Blank rows are skipped. Two rows with the same town and product each get their own ads.
- A second header among the data's rows, as when two files are joined, is a mistake. That's a row
  with the cells "town" and "product", whose own town or product is a column's name.

### Length and small print
- Length counts code points, so a separate accent and each part of a joined emoji count too. The
  selector that turns ❤ into a picture counts as 1, and so does each of a flag's two letters.
- Wide characters are Unicode's wide and full-width ones, and emoji that are normally drawn as
  pictures. Those of ambiguous width, such as ★ and ①, count as 1.
- Small print has no fallbacks, and doesn't call for other small print. An ad has each piece once, in
  the order that its fields need them, with a space between that counts toward the limit.

### Comparing headlines and finding phrases
- In both, ß is the same as ss, since the capitals of both are SS, and a dot above that's typed
  separately on any i is that letter's own dot.
- In both, two digits are one number if both are ordinary, of any width, or both raised, lowered or
  circled. Any others, and those in signs such as ⑩, ½ and ㎡, are read with a space between. So "10²"
  and "102" are two headlines, and "1½" is "1 1/2".
- Korean letters that stand alone are compared in headlines only as the syllable they'd spell. In
  finding a phrase they're also read apart, so `무료` finds both "ㅁㅜㄹㅛ" and "무료ㄳ". The
  half-width marks ﾞ and ﾟ aren't separate characters, so `ハ` doesn't find "ﾊﾟ".
- In finding a phrase, an accent that's typed separately is set aside wherever it stands, even on a
  digit. A sign that isn't a letter, such as ≠ or ´, stays whole. A phrase that's nothing but accents
  keeps them. The accent under the Greek ᾳ is a letter in capitals, so `ᾠδή` finds both "ΩΔΗ" and
  "ΩΙΔΗ".
- Around a gap in a phrase or a wording, letters and digits are those of any script, and a mark such
  as a vowel sign counts as a letter. Only 0 to 9 keep a phrase from starting mid-number.
- If a phrase starts or ends with several hyphens, only the outermost has to be there.

### The brand
- The brand isn't a wording. Small print is never attached for its sake, and a `when:` that finds only
  the brand is still warned of.
- In looking for the brand in Headline 1, accents and Korean letters are read as for a phrase, but
  spaces and hyphens as for a headline. So "Ash-Co" and "AshCo" don't contain "Ash Co".

### The layout
- A layout's headings and values are trimmed. A control character in either is a mistake, and so is a
  brace in a heading.
- A copy slot's number is in plain digits, after one space. `{headline 01}` and `{headline 0}` aren't
  copy slots, so they're unknown unless the data has such a column.
- `{ad}` and `{placement}` give the names as the copy and the limits spell them, even `#REF!`. In the
  copy, those slots name the data's columns.
- For an ad that's withheld over the layout, the proof sheet gives each column that can't be filled,
  with its first slot that has no value, and no wordings. The row is still searched for the warnings.
- Where small print goes inside Description 1, the proof sheet also lists it on its usual line. A
  withheld ad's Description 1 is shown with the small print so far.

### The outputs
- The upload table has CR LF line endings and no byte-order mark.
- If no ad runs in the `--only` placement, the table has just its header, and the exit code is 0.
- A run that would overwrite one of its inputs, including the layout, is refused.
