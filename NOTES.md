# Notes

## Open questions
- **Does "fits" mean more than length?** Here it does. A wording is also passed over if one of its
  slots has no value, if it repeats an earlier headline, or if its small print can't be attached.
- **May an earlier field give way to a later one?** Here it never does, since each field has to use
  its earliest wording that fits. So an ad can be withheld although another combination would do.
- **What if nothing fits a field?** Here that ad is withheld whole, and the others are exported.
- **Where does small print go?** Here it has a column and a length limit of its own. A platform that
  wants it inside the description isn't catered for.

## Rules that must always hold
1. Each field uses my earliest wording that fits, and an ad is withheld only if a field has none.
2. My words are never cut or changed. Only their slots are filled.
3. Nothing is longer than its placement allows, counting wide characters as that placement does.
4. An offer never appears without its small print.
5. No exported ad has an unfilled slot.
6. No exported ad has the same headline twice.
7. The proof sheet shows me every fallback and every withheld ad.
