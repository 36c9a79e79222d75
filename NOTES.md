# Notes

## Open questions
- **Is "no two ready variants" a rule within each market?** It's taken to be. A variant may have
  another size in another country, so one variant can be M in the US while a second is M in Japan.
- **Which of two indistinguishable variants is blocked?** Both are, since nothing says which one is
  mislabeled.
- **What separates limited from blocked?** A variant that fails something required is blocked. One
  that only fails something recommended is limited: it can be listed, but its listing is poorer.
- **What does it mean to clear a variant?** To make it ready in a market by that one edit alone. A
  fix lists separately the variants that it only unblocks, or that still have other findings.
- **How can a fix be exact when only the seller knows the value?** The fix says which values its
  promise holds for. Values that lead to another outcome are separate alternatives.

## Rules that must always hold
1. A buyer never sees two variants with the same choices, however I spelled them or whichever units
   I used.
2. What one country requires never changes my variants' standing in another.
3. If I make a proposed edit, exactly the variants that it names are cleared.
4. A proposed edit never lowers a variant's standing, in any market.
5. A variant is never listed while something that its category requires, or inherits, is missing or
   invalid.
6. Items that belong in separate listings are never listed together.
7. The most specific value that I gave is the one that's judged.
