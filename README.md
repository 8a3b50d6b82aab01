# adcopy

adcopy is a command for agency copywriters who need one campaign's ads for many towns and products.
You write each headline and description once, with slots for a town, a product or a price, and follow
it with shorter fallbacks. adcopy fills the slots from your client's data, and makes an ad for each row
and each *placement*, which is a place where ads run, such as search results or a banner.

Each field gets your first wording that fits that placement, along with any small print that the
wording calls for. Text is never cut. You get a table to upload to the ad platform, and a proof sheet
that shows where a fallback was needed.

The rules for choosing wordings, keeping within the limits and attaching small print are proved.
Reading and saving the files, and the handling of case and accents, are only tested.
[How sure it is](#how-sure-it-is) has the details.

## A first campaign
A campaign has three files, and example/ has one of each. The copy, example/copy.txt, includes these
lines:

    small print: finance
    text: Credit subject to status.
    when: 0% APR

    small print: sale
    text: Ends {sale ends}.

    ad: spring
    placements: search, banner
    headline: {product} in {town}
          or: {product} near you
          or: {product}
    headline: {product} from {price} [sale]
          or: From {price} [sale]
          or: Visit Alder's
    description: Spread the cost with 0% APR at our {town} showroom.
             or: Made to last since 1920.

The client's data, example/data.csv, has four rows, and starts like this:

    town,product,price,sale ends,url
    Ely,Sofas,£299,31 March,https://alder.example/sofas

The limits, example/limits.csv, say how many characters each placement allows:

    placement,headline,description,small print,wide
    search,30,90,60,2
    banner,23,45,0,1

Build the program with the Stet toolchain, and run it, both from this folder:

    stet build
    tmp/main example/copy.txt --data example/data.csv --limits example/limits.csv --out tmp/ads

That prints `8 ads exported, 6 with fallbacks. 0 ads withheld.` and writes two files. The table,
tmp/ads/upload.csv, starts like this:

    "Ad","Placement","Town","Product","Headline 1","Headline 2","Description 1","Small print"
    "spring","search","Ely","Sofas","Sofas in Ely","Sofas from £299","Spread the cost with 0% APR at our Ely showroom.","Ends 31 March. Credit subject to status."
    "spring","banner","Ely","Sofas","Sofas in Ely","Visit Alder's","Made to last since 1920.",""

The banner has neither offer, and the proof sheet, tmp/ads/proof.txt, says why:

    spring / banner / Ely / Sofas (data line 2)
      Headline 1: Sofas in Ely
      Headline 2: Visit Alder's
        not "Sofas from £299": the small print would come to 14, and the limit is 0
        not "From £299": the small print would come to 14, and the limit is 0
      Description 1: Made to last since 1920.
        not "Spread the cost with 0% APR at our Ely showroom.": its length is 48, and the limit is 45

There are three more options, which you can combine:
- `--only PLACEMENT` makes and counts just that placement's ads. The warnings and the standard columns
  are the same as without it.
- `--layout FILE` gives upload.csv [your own columns](#your-own-columns).
- `--brand NAME` puts [the client's name](#the-clients-name) on the first headline.

Giving any option twice is a mistake, even with the same value.

## What it reads
All the files are UTF-8. The tables are CSV with a header row, separated by commas, semicolons or
tabs. Case doesn't matter in tags or in the names of columns, placements and small print, apart from
[some Turkish and Greek names](#names-and-widths).

**The data** has a row for each town and product. It needs the columns `town` and `product`, and any
column can fill a slot. A cell has no value if it's blank, or if it's a spreadsheet error: once
trimmed, exactly `#N/A`, `#REF!`, `#VALUE!`, `#DIV/0!`, `#NAME?`, `#NUM!`, `#NULL!`, `#SPILL!`,
`#CALC!` or `#ERROR!`. As a town or a product, that's a mistake. Other cells that start with #, such
as `#1 for sofas`, are used as written. That includes other errors, such as the German `#NV`.

**The limits** have a row for each placement. `small print` is the room for all of an ad's small
print together, and `wide` says whether a wide character, such as 東, counts as 1 or 2.

**The copy** has a tag on each line, or `#` for a comment. Indentation and blank lines are ignored.

| Write | To |
|-|-|
| `ad: NAME` | start an ad |
| `placements: A, B` | make it only for those placements, instead of all |
| `headline:`, `description:` | add a field. An ad can have several of each, and needs a headline |
| `or:` | give the field above its next fallback |
| `{column}` | leave a slot for that column of the data |
| `[NAME]`, at the end of a wording | call for that small print. A fallback needs its own `[NAME]` |
| `[[`, `]]` | get a plain bracket |
| `small print: NAME` | start a piece of small print |
| `text:` | give its words, which may have slots |
| `when: PHRASE` | attach it to any wording that contains the phrase once it's filled in. The phrase may have slots too |

A wording *fits* if it's within its limit, it doesn't repeat an earlier headline, every slot in it and
in its small print has a value, and there's room left for that small print. Fields are chosen in the
order they're written. If nothing fits one, that ad is *withheld*, even if another choice for an
earlier field would have saved it. The other ads are still exported.

### How a `when:` phrase is found
- Case and accents make no difference. [The fine points](#the-fine-points-of-unicode) are below.
- A *gap* is a run of spaces and hyphens. A gap inside the phrase matches any gap in the wording, or
  none, so `cash back` finds "cash-back" and "cashback". Between two digits there has to be one:
  `1-2 days` doesn't find "12 days".
- The wording may also have a gap where the phrase has none, except between two letters or two
  digits. So `0% APR` finds "0 % APR", but `free` doesn't find "Golf reels", and `cashback` doesn't
  find "cash back".
- A hyphen at either end of the phrase isn't a gap, and has to be there: `-20%` doesn't find "20%".
- A phrase counts inside a longer word ("free" in "Freeport"), but one that starts with a digit
  doesn't count straight after another. `0% APR` is found in "£299 0% APR", but not in "10% APR".
- For the same reason, `when: {price}` doesn't catch every line that quotes the price. It misses 499
  straight after a digit, as in `{product}{price}` with the product PS5.
- A decimal point isn't part of a number. `0% APR` finds "5.0% APR", so that it can't miss
  "0.0% APR".
- The phrase has to lie within one field.
- The phrase is all the rest of its line, including any quotes, commas or #.
- A phrase with a slot finds nothing in a row where that slot has no value. So with a blank
  discount, `{discount} off` doesn't find a typed "20% off".

**Other spellings need their own `when:`.** `half price` doesn't find "1/2 price". Another sign inside
a phrase hides it too, so `50% off` misses "50%* off", and `don't pay` misses "Don´t pay".

### Warnings
Once both files are written, each `when:` that found nothing in the whole run gets a line on
standard error, in the copy's order:

    adcopy: copy.txt:3: warning: nothing matches when: "half price"

Every wording is searched in every row, even one that's too long, isn't needed or has that small
print anyway. A wording with a slot that has no value isn't, and nor is the text of small print. A
warning changes neither file, nor the summary, nor the exit code. A phrase that finds one wording
gets no warning, even if it misses another.

## What it writes
**upload.csv** has a row for each ad, with every cell in quotes. Its standard columns are Ad,
Placement, Town, Product, Headline 1 and so on, Description 1 and so on, and Small print. Nothing is
escaped for a spreadsheet, which may run a cell that starts with = or - as a formula.

**proof.txt** lists the withheld ads, and then those that needed a fallback. It says why each wording
was passed over.

If upload.csv or proof.txt is a symbolic link, the run is refused with exit code 3, and writes nothing.
Give `--out` the folder that the link leads to. That folder may itself be reached through a link. A
hard link is replaced by a new file, so its other name keeps the old contents.

| Exit code | Meaning |
|-|-|
| 0 | Every ad was exported. |
| 1 | Some ads were withheld. Both files were written. |
| 2 | There's a mistake in an input or the command line. Nothing was written. |
| 3 | The output couldn't be written. |
| 101 | The summary couldn't be printed, though both files were written. Or the program crashed. |

Two million ads of a few lines take about 10 seconds and 1.2 GB of memory. Every wording is searched
for every phrase, so with 50 wordings and 30 phrases, 200,000 ads take about 10 seconds, or 30 if most
of them have accents. A phrase with a slot costs about as much as one more wording.

## Your own columns
A layout is a table whose rows give upload.csv's columns, in order. This is example/layout.csv:

    heading,value
    Campaign,{ad} - {placement}
    Title 1,{headline 1}
    Title 2,{headline 2}
    Body,{description 1}
    Final URL,{url}?src=ads
    Status,

    tmp/main example/copy.txt --data example/data.csv --limits example/limits.csv --out tmp/ads \
      --only search --layout example/layout.csv

That writes four rows, such as:

    "spring - search","Oak dining tables near you","Oak dining tables from £1,099","Made to last since 1920. Ends 31 March.","https://alder.example/tables?src=ads",""

A value is text with slots, or blank for an empty column. Brackets are plain text. A slot names, in
any case, a data column, `{ad}`, `{placement}` or a *copy slot*: `{headline N}`, `{description N}`
(N from 1) or `{small print}`. These names win over the data's. A copy slot that an ad has nothing for
is left empty. If a data slot has no value in a row, that row's ads are withheld, and the proof sheet
gives the heading, the slot and why.

**Don't put an offer in a cell that has no copy slot,** whether typed in the layout or from the data.
Such a cell isn't searched by `when:`, so the offer would go out without its small print. It has no
length limit either, and its slots are filled as written, with no escaping for a URL.

These are mistakes, reported with the layout's name and line:
- a blank heading, or one that's repeated in any case
- an unknown slot or a stray brace
- a copy slot that's used twice, or shares its value with anything else
- no column for a headline or description of an ad that the run covers (given as line 1).

### Small print inside the description
If the layout has no `{small print}`, all of an ad's small print goes at the end of Description 1,
after one space. Fields are still chosen in the order they're written, and *fits* also means:
- Description 1, the space and all the small print so far are together within the description limit.
  The small print limit still applies too.
- In any other field, a wording that adds a piece of small print fits only if Description 1 can carry
  that with the rest. If Description 1 is already chosen, that line must. If it's still to come, at
  least one of its wordings must then fit, counting any small print of its own. So an offer gives way
  to its fallback rather than costing you the ad.
- An ad with no description can carry no small print.

The proof sheet shows Description 1 as exported, and says when it couldn't carry the small print:

    Description 1: Made by hand. Ends 1 May.
      not "Made by hand in Ely.": Description 1 couldn't carry the small print: together they'd come to 32, and the limit is 31

## The client's name
    tmp/main example/copy.txt --data example/data.csv --limits example/limits.csv --out tmp/ads \
      --brand "Alder's"

The wordings are chosen first, so the brand never causes a fallback or costs you an ad. Then each
exported ad's Headline 1 gets ` | NAME` at its end, so "Sofas in Ely" becomes "Sofas in Ely | Alder's".
A second line after the summary says how often: `Brand added to 4 ads.` Where the proof sheet lists an
exported ad, it shows Headline 1 as exported.

Headline 1 is left as it is if:
- the result would be over the placement's headline limit
- it already contains NAME, even inside a longer word ("Ash" in "Cashmere"). They're compared as
  headlines are, except that accents make no difference, so "ΚΩΤΣΟΒΟΛΟΣ" contains "Κωτσόβολος"
- the result would repeat another of the ad's headlines
- a `when:` finds the result, and the ad doesn't have that small print. So under `when: free`,
  "Freeman's" is added only to the ads that have its small print anyway.

NAME is trimmed, and otherwise used as written. It has no slots, and brackets are plain text. A NAME
that's blank, or has a brace or a control character, is a mistake.

## What to watch out for
- Ditto marks (") in two rows of a table are read as one quoted cell, which swallows a row.
- If you join two data files, remove the second one's header. One with other names, such as
  `city,product`, becomes an ad.
- A layout's `{product}` can repeat a headline, since only the copy's headlines are compared.
- An unknown column in the limits is ignored.
- A second run resets upload.csv's permissions, so a private table may become readable by others.
- `--out ads/.` is refused, so write `--out ads`. With `--out .`, an input that's a link to another
  folder is refused too.

## The fine points of Unicode

### Names and widths
Case does matter in some Turkish and Greek names. `{FİYAT}` doesn't name the column `Fiyat`, nor
`{ΤΙΜΗ}` the column `Τιμή`, so type such a name the same way everywhere.

An emoji that's normally drawn as text, such as ❤ or ™, always counts as 1.

### Comparing headlines
Case, invisible characters and a character's form, such as its width, make no difference. A run of
spaces counts as one, ‘ and ’ count as ', and i, ı, I and İ are one letter. So "İNDİRİM" repeats
"İndirim", "kiş" repeats "kış", and "½ price" repeats "1/2 price". Other accents, hyphens and a missing
space tell headlines apart. So "Réduction" and "REDUCTION" are two headlines, and "Half price",
"Half-price" and "Halfprice" are three. Descriptions may repeat.

### Finding a phrase
- Case, invisible characters and a character's form, such as its width, make no difference. The
  hyphen -, the dashes U+2010 to U+2015 and the minus sign U+2212 all count as the same hyphen, and
  ‘ and ’ count as '.
- A fraction sign, or the fraction slash U+2044, counts as typed with a /. So `1/2 price` finds
  "½ price", and the reverse.
- Accents make no difference, and the dotless ı counts as i, so `indirim` finds "İNDİRİM" and
  `réduction` finds "REDUCTION". The price is that `kış` also finds "kişi". An accent is any of the
  marks U+0300 to U+036F, typed separately or as part of a letter. Other marks count: `ハ` doesn't
  find "パ", nor `하` "한", nor `कम` "काम".
- A phrase that a line shows letter for letter is found whatever separate character follows it, so
  `무료` finds "무료ㄳ". It doesn't find "무룡", whose last syllable is another.
- Digits that look different are separate numbers, as if a space stood between them. So `0% APR` is
  found in "①0% APR", and `2980万円` in "70㎡2980万円".

## How sure it is
A rule that's *proved* has been checked by Stet's prover for every possible input. One that's *tested*
has been tried on examples, and often on random inputs too.

### What's proved
The proofs run from the inputs, as they were read, to the bytes of the two outputs. Here a *line* is
one of an ad's headlines or descriptions.
- Every ad is made once for each data row and each of its placements, in that order. `--only`
  takes away the other placements, and changes nothing else in the copy.
- Each line is the writer's earliest wording for that field that fits, whole, with every slot filled.
- An ad is withheld if a field has no wording that fits after the earlier fields' choices, or if its
  row has no value for a data slot in your layout. Nothing else withholds it.
- No line, and no ad's small print, is longer than its placement allows. That includes Description 1
  with the small print inside it, and Headline 1 with the brand.
- Where small print goes inside Description 1, the earlier fields never add so much that none of its
  wordings fits.
- An ad has all the small print that its lines call for, whole and filled in, and no other. A line
  calls for it by a `[NAME]`, or by a `when:` phrase that the rules above find.
- A phrase that's in the line letter for letter once both are evened out (see below) is always found,
  unless it starts with a digit straight after another. Ignoring accents never hides a phrase that
  would otherwise be found.
- A `when:` is picked for a warning if it finds no wording in any row, and only then. They're picked
  in the copy's order.
- No two of an ad's headlines are the same, with the brand or without.
- The brand has no say in which wordings are chosen, or which ads are withheld.
- An exported ad's Headline 1 gets ` | ` and the whole brand, unless one of
  [the four reasons](#the-clients-name) applies. No other line gets it. It never brings in a `when:`
  phrase without its small print, and each ad that got it is counted once.
- The table has a row for each ad that wasn't withheld, and no other. Each cell is in quotes, under
  its own heading, with every slot filled.
- Whatever the layout, each line has just one column, and the row has all the ad's small print, whole.
  That's in its own column if there is one, and otherwise at the end of Description 1.
- The proof sheet has an entry for each ad that was withheld or needed a fallback, and no other. It
  lists each wording that was passed over, or a column that couldn't be filled, with a reason that's
  true. It shows each line as exported. Its totals count each ad once.

### Where the proofs stop
- An offer is known only by its `[NAME]` or a `when:` phrase, and only in a line. One that's spelled
  another way gets no small print. Nor does one inside small print, or in a layout's cell that has no
  copy slot.
- Before texts are compared, they're *evened out*: differences of case, width or other form, invisible
  characters and runs of spaces are removed. In looking for a `when:` phrase or the brand, so are
  accents. The rules on phrases, repeated headlines and the brand are proved of the evened-out texts.
  Evening out is only tested.
- Which characters are wide, letters or digits isn't proved.
- Nothing is proved of a run that crashes or runs out of memory.

### What's checked as it runs
Types ensure, with a check at run time where need be, that no wording or small print contains a brace,
and that no data cell that's one of the ten spreadsheet errors fills a slot, or is a town or a product.
That each `[NAME]` names some small print is checked as the copy is read, and again whenever the
wording is used.

### What's only tested
- Reading the input files is tested, including which cells have no value, and why. Random wordings and
  tables have to read back as they were typed.
- Examples test what each slot in a layout names, the messages for its mistakes, finding the `--only`
  placement by its name, reading the NAME of `--brand`, and printing the line with its count.
- Evening out case and form is tried on every character, and taking off accents on every letter and
  mark. Fractions, apostrophes, the kinds of i and where one number ends are compared with hand-written
  tables. Examples test which characters are wide.
- Evening out mustn't hide a phrase by joining it to the separate character after it. Every character
  up to U+1FFFF is tried after four phrases.
- Tests check the warnings' words and line numbers, and that only a run that wrote both files gives
  any.
- They check the order of one line's pieces of small print, that the standard columns have none to
  spare, that a CSV reader gets its cells back, and that the proof sheet lists every column that a row
  can't fill.
- The exit codes are tested, and so is saving the two files, through crashes, simultaneous runs and
  links.
- To test that the steps work together, both outputs are compared, byte for byte, with a plain model's.
  That's done for random campaigns of several ads, rows and placements, with and without each option.

## Working on the code
These two commands check the proofs and run the tests. slow/slots.sh tries a large campaign, and is
run by hand.

    stet prove --thorough
    stet test --thorough --scripts

| Step | Modules in src/ |
|-|-|
| Read the command line and the files, and save the outputs | main |
| Parse the inputs | deck, tables, sheet, layout, template |
| Make every ad, by the steps below | expand, outcome |
| Fill each wording, and find its small print | wording, readings, comparison, accents, phrase |
| Choose the wordings that fit, and add the brand | ad, placement, brand |
| Write the table and the proof sheet | export, upload, proof_sheet |

A module's tests are beside it, in a .tests file. Those in src/main.tests and src/end_to_end/ run the
whole command on a simulated machine, and the scripts in test/ run the built program.
