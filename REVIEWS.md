# Reviews

## 2027-01-08, of 7c807b8
Three bugs, none of which breaks a limit or loses small print.

### What I tried, on the built program
- 2,500 drawn campaigns against a model written from README.md, with and without `--only` and
  `--brand`, and with small print in its column or inside Description 1. The table, the totals, the
  number of proof entries and the exit code all agreed.
- The width of every printable character of Unicode 14. None that's wide is counted as narrow.
- Offers, headlines and brands in many scripts, with odd spaces, hyphens, digits and brackets.
- Tables that are joined, cut short, badly quoted, or in other encodings and line endings.
- An output reached through a link or used as an input, 30 pairs of runs at once, and 31 runs with a
  timed kill. No input was overwritten, and no table was left beside another run's proof sheet.
- Two million ads, 50,000 `ad:` records, 2,000 pieces of small print and 16,000 columns.

### Bugs, worst first
The limits are `placement,headline,description,small print,wide` and `search,30,90,60,2`.

**1. A `when:` with a slot turns seconds into minutes.** This is the size that README.md times: 200,000
ads, 50 wordings and 30 phrases, with accents. Ten of the phrases have a slot.

    awk 'BEGIN { print "town,product,price"
      for (i = 0; i < 200000; i++) print "Évry " int(i / 50) ",Canapé " i % 50 "," i % 900 " €" }' > data.csv
    awk -v slots=10 'BEGIN {
      for (i = 0; i < 30; i++) print "small print: s" i "\ntext: Conditions " i "\nwhen: dès " \
        (i < slots ? "{price}" : "99 €") " offre " i
      print "ad: a\nheadline: {product} à {town}"
      for (i = 0; i < 49; i++) print "or: {product} dès {price}" }' > copy.txt

- Right: about 30 seconds, as README.md says. It recommends `when: {price}`, and names no cost for it.
- Seen: 122 seconds. Run side by side on four cores, `slots=0` took 23 seconds, `slots=10` took 168,
  and `slots=30` took 404.

**2. The brand is added to a headline that has it in capitals, if it has a Turkish İ.** The copy is
`ad: a` and `headline: İSTİKBAL Koltuk`, with `--brand İstikbal`.
- Right: "İSTİKBAL Koltuk" and `Brand added to 0 ads.` The ticket and README.md leave a headline that
  "already contains NAME, in any case", and İSTİKBAL is İstikbal in capitals.
- Seen: "İSTİKBAL Koltuk | İstikbal" and `Brand added to 1 ad.` The reverse happens too.
- So do "KIŞ Koltuk | Kış" and "ΚΩΤΣΟΒΟΛΟΣ | Κωτσόβολος". NOTES.md allows those two, since it says
  that ı and accents make a difference, but the ticket has no such exception.

**3. A second run makes a private upload.csv readable by everyone.** With umask 022, run any campaign,
`chmod 600` both outputs, and run it again.
- Right: both files stay at 600. The table has all the client's unpublished prices and offers.
- Seen: proof.txt stays at 600, but upload.csv becomes 644, with no warning.

### Gaps, for the owner to decide
I saw each of these. They follow README.md or NOTES.md, but could hurt. Those that the owner has
already settled are marked.

An offer goes out without its small print, with no warning if the phrase finds another wording:
- `when: 1/2 price` misses "½ price", though a character's form is said to make no difference.
  `50% off` misses "50%* off", `送料無料` misses "送料　無料", and `ưu đãi` misses "UU DAI".
- Small print that itself says "Or pay 0% APR." goes inside Description 1 without the small print for
  `when: 0% APR` (settled).
- A layout's `Callout,{promo}` exports "Half price" bare (settled).
- `when: {discount} off` misses a typed "20% off" in a row whose discount is blank (settled).

Wrong text is exported, with exit code 0:
- Two data files are joined, and the second is headed `city,product`. Its header becomes the ad
  "product in city". If it's headed `product,city`, its rows are also swapped, as in "Diss in Beds".
- A data file that's cut short inside its last, unquoted cell exports "£29" for "£299".
- A layout's `?t={town}&p={product}` gives `?t=Bury St Edmunds&p=Beds & cots`, a broken URL.
- `#N/A` with an invisible character beside it is exported. So are `#NV` and `=1+1` (both settled).
- One ad can have both "İndirim" and "İNDİRİM", or "Kış" and "KIŞ", though NOTES.md calls headlines
  the same if they differ only in case. It can also have both "Alder's" and "Alder’s".
- `--brand "Alder's"` gives "Alder’s Sofas | Alder's" where the copy has a curly apostrophe.

Something is left out, and only a count shows it:
- Under `when: free`, `--brand "Freeman's"` is left off each ad that lacks that small print. This is
  an open question in NOTES.md.
- `--only search --only banner` makes just the banner's ads.
