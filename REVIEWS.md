# Reviews

## 2027-01-08, of 7c807b8
Three bugs, none of which breaks a limit or loses small print.

### What I tried, on the built program
- 2,500 drawn campaigns against a model written from README.md, with and without `--only` and
  `--brand`, and with small print in its column or inside Description 1. The table, the totals, the
  number of proof entries and the exit code all agreed.
- The width of every printable character of Unicode 14. None that's wide is counted as narrow.
- Offers, headlines and brands in many scripts, with odd spaces, hyphens, digits and brackets.
- Tables that are joined, cut short, badly quoted, or in other encodings and line endings.
- An output reached through a link or used as an input, 30 pairs of runs at once, and 31 runs with a
  timed kill. No input was overwritten, and no table was left beside another run's proof sheet.
- Two million ads, 50,000 `ad:` records, 2,000 pieces of small print and 16,000 columns.

### Bugs, worst first
The limits are `placement,headline,description,small print,wide` and `search,30,90,60,2`.

**1. A `when:` with a slot turns seconds into minutes.** This is the size that README.md times: 200,000
ads, 50 wordings and 30 phrases, with accents. Ten of the phrases have a slot.

    awk 'BEGIN { print "town,product,price"
      for (i = 0; i < 200000; i++) print "Évry " int(i / 50) ",Canapé " i % 50 "," i % 900 " €" }' > data.csv
    awk -v slots=10 'BEGIN {
      for (i = 0; i < 30; i++) print "small print: s" i "\ntext: Conditions " i "\nwhen: dès " \
        (i < slots ? "{price}" : "99 €") " offre " i
      print "ad: a\nheadline: {product} à {town}"
      for (i = 0; i < 49; i++) print "or: {product} dès {price}" }' > copy.txt

- Right: about 30 seconds, as README.md says. It recommends `when: {price}`, and names no cost for it.
- Seen: 122 seconds. Run side by side on four cores, `slots=0` took 23 seconds, `slots=10` took 168,
  and `slots=30` took 404.

**2. The brand is added to a headline that has it in capitals, if it has a Turkish İ.** The copy is
`ad: a` and `headline: İSTİKBAL Koltuk`, with `--brand İstikbal`.
- Right: "İSTİKBAL Koltuk" and `Brand added to 0 ads.` The ticket and README.md leave a headline that
  "already contains NAME, in any case", and İSTİKBAL is İstikbal in capitals.
- Seen: "İSTİKBAL Koltuk | İstikbal" and `Brand added to 1 ad.` The reverse happens too.
- So do "KIŞ Koltuk | Kış" and "ΚΩΤΣΟΒΟΛΟΣ | Κωτσόβολος". NOTES.md allows those two, since it says
  that ı and accents make a difference, but the ticket has no such exception.

**3. A second run makes a private upload.csv readable by everyone.** With umask 022, run any campaign,
`chmod 600` both outputs, and run it again.
- Right: both files stay at 600. The table has all the client's unpublished prices and offers.
- Seen: proof.txt stays at 600, but upload.csv becomes 644, with no warning.

### Gaps, for the owner to decide
I saw each of these. They follow README.md or NOTES.md, but could hurt. Those that the owner has
already settled are marked.

An offer goes out without its small print, with no warning if the phrase finds another wording:
- `when: 1/2 price` misses "½ price", though a character's form is said to make no difference.
  `50% off` misses "50%* off", `送料無料` misses "送料　無料", and `ưu đãi` misses "UU DAI".
- Small print that itself says "Or pay 0% APR." goes inside Description 1 without the small print for
  `when: 0% APR` (settled).
- A layout's `Callout,{promo}` exports "Half price" bare (settled).
- `when: {discount} off` misses a typed "20% off" in a row whose discount is blank (settled).

Wrong text is exported, with exit code 0:
- Two data files are joined, and the second is headed `city,product`. Its header becomes the ad
  "product in city". If it's headed `product,city`, its rows are also swapped, as in "Diss in Beds".
- A data file that's cut short inside its last, unquoted cell exports "£29" for "£299".
- A layout's `?t={town}&p={product}` gives `?t=Bury St Edmunds&p=Beds & cots`, a broken URL.
- `#N/A` with an invisible character beside it is exported. So are `#NV` and `=1+1` (both settled).
- One ad can have both "İndirim" and "İNDİRİM", or "Kış" and "KIŞ", though NOTES.md calls headlines
  the same if they differ only in case. It can also have both "Alder's" and "Alder’s".
- `--brand "Alder's"` gives "Alder’s Sofas | Alder's" where the copy has a curly apostrophe.

Something is left out, and only a count shows it:
- Under `when: free`, `--brand "Freeman's"` is left off each ad that lacks that small print. This is
  an open question in NOTES.md.
- `--only search --only banner` makes just the banner's ads.

## 2027-01-08, a second review, of 266a132
The code is the same as above, and nothing listed there is repeated. Five more bugs, each on unusual
input. The first two give a wrong answer with no warning, and the others refuse a sound run.

### What I tried, on the built program
- Paths: links at each output and on the way to an input, `.` and `..`, odd names, pipes, a write
  that fails halfway, a locked folder, and the table fed back in as the data.
- Options in other orders, given twice, and with values that look like options.
- 15 phrases in 9 scripts, each with 137,000 characters in turn just before it and just after it.
- 20,000 randomly damaged copies of example/. None crashed, exported a brace or a ragged table, or
  wrote anything after a mistake.
- Time with short and long lines, in six languages. 200,000 Vietnamese ads with 30 headline and 20
  description wordings and 30 phrases took 42 seconds, where README.md says about 30. Also 5,000
  placements, a million blank rows, and a cell with a million accents, each in under a second.

### Bugs, worst first
The limits are as above, and each run is `tmp/main copy.txt --data data.csv --limits limits.csv`.

**1. Through links, a run leaves its proof sheet beside the last run's table.**

    printf 'ad: a\nheadline: {product} from {price} in {town}\nor: {product} from {price}\n' > copy.txt
    printf 'town,product,price\nBury St Edmunds,Sofas,£199\n' > data.csv

Run with `--out ads/live`, and then `ln -s live/upload.csv live/proof.txt ads/`. Change the price to
£299, and run with `--out ads`.
- Right: both files in ads/live are replaced, or neither is. NOTES.md says that even a run that's cut
  short never leaves an upload.csv "beside another run's proof.txt".
- Seen: exit code 0. ads/live/proof.txt shows "Sofas from £299", but ads/live/upload.csv still has
  "Sofas from £199". So the writer approves one price and uploads another. The link ads/upload.csv
  has become a plain file, while ads/proof.txt is still a link.
- The links have to lead to somewhere inside `--out`. Those that lead out of it are refused.

**2. A Korean offer loses its small print when ㄳ follows it.** ㄳ is informal for "thanks".

    printf 'small print: s\ntext: 조건 적용\nwhen: 무료\nad: a\nheadline: {offer}\n' > copy.txt
    printf 'town,product,offer\n서울,소파,배송 무료\n서울,침대,배송 무료ㄳ\n' > data.csv

- Right: both ads have "조건 적용". 무료 is in each letter for letter, and ㄳ is a character of its own
  on screen. README.md says that a phrase counts inside a longer word, and SPEC.md that an offer never
  appears without its small print.
- Seen: "배송 무료ㄳ" is exported with none, and with no warning. The same goes for ㄵ, ㄶ, ㄺ, ㄻ, ㄼ,
  ㄽ, ㄾ and ㄿ. "무료ㅋㅋ" is found.

**3. With `--out .`, an input that's a link to another folder is refused.** Share one limits file
among clients by `ln -s ../house/limits.csv .`, and run with `--out .`.
- Right: the ads, as with `--out ads`, which reads the same link. No input would be overwritten.
- Seen: exit code 2 and `adcopy: limits.csv: access is denied`, after a paragraph that tells the
  copywriter to edit package.stet. An input inside a linked folder is refused too.

**4. Case does matter in a Turkish or Greek name.** The data has a column `Fiyat`, and the copy is
`ad: a` and `headline: {FİYAT}`.
- Right: the slot is filled. README.md says that case doesn't matter in the names of columns,
  placements and small print, with no exception.
- Seen: exit code 2 and `the data table has no column for {FİYAT}`. `{ΤΙΜΗ}` misses `Τιμή` too, and
  `[İNDİRİM]` misses `small print: İndirim`. This is like the first review's bug 2, but for names.

**5. `--out ads/.` is refused,** even where the folder ads exists.
- Right: both files in ads, as with `--out ads/` or `--out .`.
- Seen: exit code 3, with a message that names no path: `adcopy: (an invalid path, such as one with a
  name that's empty, . or .., or contains a slash): the path or the operation is invalid`.

### Gaps, for the owner to decide
I saw each of these. README.md and NOTES.md allow them or say nothing, but they could hurt.

Rows are lost, with exit code 0:
- Ditto marks in a hand-typed table, as in `Diss,Beds,"` above `Bath,Rugs,"`, are read as one quoted
  cell. If no slot uses that column, Bath gets no ad, and the proof sheet doesn't mention it.
- `--data north.csv --data south.csv` makes only the south's ads.

An offer goes out without its small print, with no warning if the phrase finds another wording:
- `when: don't pay` misses "Don´t pay" and "Donʼt pay", and `55" TV` misses "55” TV".
- `free Comfort pillow` misses "Free Comfort™ pillow".
- `مجاني` misses "مجّاني" and the stretched "مجـاني", `50%` is missed as "٥٠٪" or "50٪", and
  `חצי מחיר` misses "חצי־מחיר", with the Hebrew hyphen. `wysyłka` is missed as "WYSYLKA".
- README.md says that `when: {price}` "catches every line that quotes the price". It misses
  `{product}{price}` where the product ends in a digit, as in "ＰＳ５49980円".
- "Half price 【sale】" in the copy, and "Half price [sale]" in a data cell, are exported as written.

Wrong text is exported, with exit code 0:
- A layout's `Headline 2,{product}` gives a row the same headline twice when Headline 1 falls back to
  `{product}`. README.md warns only of offers and length in such a cell.
- "﹛product﹜ in ﹛town﹜", with the small braces of Traditional Chinese, is exported as written,
  though full-width braces are refused.
- Commenting out a `description:` line makes its `or:` lines fallbacks of the headline above.
- An unknown column in the limits is ignored, so a `headline 2` of 15 lets 23 characters through.
- The cells `########` and `Err:502` fill slots (settled), and so does `Loading...`.

And `--brand ATM` is left off "Sofa™ sale", as if that headline had the name.
