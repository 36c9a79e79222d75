# Notes

## Open questions
None.

## Rules that must always hold
1. A buyer never sees two variants with the same choices in one market, whichever units I used and
   however I spelled them, within the limit that README.md gives.
2. What one country requires never changes my variants' standing in another.
3. If I make a proposed edit, with any value that it lists, exactly the variants that it names are
   cleared, also when it edits a row or moves a variant between rows, and also in markets that I
   didn't name.
4. A proposed edit never lowers a variant's standing, in any market, named or not.
5. A variant is never listed while something that its category requires, or inherits, is missing or
   invalid. It's let off what it inherits only if a lower category says so for that very variant.
6. Items that belong in separate listings are never listed together. No two listed variants disagree
   on something that has to be the same, even if the market doesn't accept the value.
7. The most specific value that I gave is the one that's judged.
8. Where a chart converts for a market, no variant is listed there under a value that I didn't give
   for that market.
9. Every verdict is what I'd get by writing the charts' values out on each variant.
10. In a market that I name, each variant has the status and findings that it has in the full
    report, and naming every market gives the full report.
11. A fraction or a unit's point is read inside longer text as it is alone, within the limit that
    README.md gives. That goes for twins, options, conditions and rows alike.
12. Whichever twin comes first in my file, a group of twins is offered just the removal that does
    most good, which keeps one of them. Of those that lower no variant, it's the one that clears
    most, then unblocks most, then helps most, counting every market. On a tie the earliest twin
    stays. Variants that are twins only in translation get none.

## Other rules

### Spelling
- Accents count when values are compared. So do the digits of a number that has no unit, unless its
  format is a number: dress sizes 0 and 00 differ. So do gauges 0G and 00G, unless it's a mass.
- A fraction with Unicode's fraction slash, as in "1⁄2" or "¹⁄₁₆", is read like one that's a single
  character. After a label, a fraction belongs to the last number, so "7/8½" is "7/8.5", and
  "9/9 1/2" is "9/9.5". It isn't added to a number across a hyphen, as in "10-1/2", nor to one that
  has a decimal point.
- An unclear amount that isn't invalid matches only what has the same digits, separator and unit. So
  a German family's "1.500 g" is the option "1.500 g", and meets a condition that names that, but
  it's neither "1.5 g" nor "1500 g". A fraction is never unclear, nor is a number with no unit:
  "1.500" is one and a half, and "1,500" is just text. A fix rewrites a market's amount that would
  be unclear in the family, as "1.5 kg" for "1.500 kg" or "1.1250 in" for "1.125 in", and leaves out
  one that's unclear in the markets' file.
- SKUs and attribute names are compared exactly, as market codes are. Category ids and options are
  compared like any other value, so "Men's" and "Men’s" can't be two categories.
- Two variants with one SKU, two leaf categories with one id, and unknown JSON fields are refused.
  Overrides for an unknown market are reported as not judged.

### Judging
- An attribute that isn't required only limits a variant when it's invalid, too long or
  untranslated.
- A translation into fr serves fr-CA, and text in en serves en-GB, but en-US doesn't serve en-GB.
  The closest text is judged, so a family that's written in fr-CA keeps its own words there.
- Twins are found within each market, and all of them are blocked, even one that's already blocked
  for a gap of its own. Variants are also twins if, in one of the market's languages, each of their
  choices either is the same or translates alike. So S in Navy and Small in Royal are twins if S and
  Small are one option and both colors are "Blau", but only where the category asks for that
  translation. A translation that's an option's name counts as that option.
- The commonest category stays in the listing, and then the commonest value of each `same`
  attribute, in order of name. The earliest variant wins a tie. The others are blocked as belonging
  elsewhere, and clash with nothing that stays. Incomplete variants vote too, so two that can't be
  listed can push out one that could.
- An invalid value that only limits its variant counts under `same` as it's written, and votes like
  any other. An invalid required value doesn't count, and no invalid value counts under `distinct`.
- A variant that withdraws a choice in its own `details` takes no row, not even the family's.
- A null counts as a mention in a chart, both for what's refused and for where a fix goes.

### Fixes
- A fix is one edit for all markets, unless that would lower a variant, replace a value that another
  market accepts, or need a value that can't suit them all. Then it's an override for each market,
  as the fix for a missing category always is. A translation's override is in the market's own
  language, such as fr-CA, which others may read too.
- Where only the seller knows the value, a fix says which values its promise holds for, and those
  with another outcome are separate alternatives. "Not already in use" rules out the attribute's
  values and their translations, the names of its chart's rows, and the same number in other digits
  if its format is a number. Aliases to avoid are listed in the fix.
- A finding has no fix if no single edit can mend it without lowering a variant. Nor does it if the
  only way is to outvote the listing, to match a listing's invalid or unclear value, or to write the
  same amount more briefly than any variant does, as 12 in for 30.48cm. README.md's known limits
  give three more cases.
- Outside charts, variants that lack an attribute share one fix if the rest of the family has one
  value for it, or one for each value of a choice, within README.md's known limits. A missing choice
  or identifier is asked for one variant at a time, and so is a value if none suits the whole group.
- A row that a fix adds is named as the earliest variant spells it. A caller's edit adds the chart
  too, if need be.
- If no edit of a row can work without lowering a variant, the fix goes on the variants. That's so
  if no one value suits the whole row, or if several rows have an invalid `same` value that has to
  change all at once. Where an attribute is `distinct` in only some markets, a row's fix for it is
  an override for each of the others.
- A fix for one market doesn't move a variant whose conversion another market accepts, since that
  would relabel it there. So an XL that's invalid in US, and a valid 52 in DE, gets an override for
  US. A variant that's a twin in that other market may still be moved.
- All the twins that the same rows make, by converting to one value, share one fix.
- A list is long if it has over 100 options, not counting aliases, in any market that a fix reaches.
  The fix then tries the values that the family gives anywhere, or translates if that's wanted, and
  enough of the nearest others to make 20, and at least five. A value is nearer if it takes fewer
  characters added, dropped, replaced or swapped with a neighbor. For a missing value, the market's
  first are the nearest. Where conditions name options, it also tries one for each combination of
  them that an option meets, and one that meets none.
- Of two fixes that offer just the same edits, the earlier stays. Fixes that only overlap both stay,
  whole. A translation is one edit however its original is spelled.
- Fixes that do equally well in the named markets keep the full report's order.
- A first run is quick. If ten markets each recommend 80 attributes that I haven't given, with 50
  options each, thirty variants take under 3 seconds, and 300 under 30.
