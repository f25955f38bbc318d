# Notes

## Open questions
- **What makes a reading valid?** SPEC.md doesn't say. Here a reading is valid if the plan has a
  route for it, and that route doesn't say `nowhere`. So a plan that leaves out a real address
  makes its neighbors look more certain than they are.
- **Do house numbers have suffixes?** Here they're digits only, and the caller leaves the A of 12A
  out. A letter among a house number's candidates is taken for a misreading.
- **Are all of a center's postal codes the same length?** Here they are.
- **Can a street be partly read?** SPEC.md only speaks of codes and house numbers, so here a street
  is either read in full or not at all.

## Rules that must always hold
1. A piece goes to a bin only if every valid reading of its address belongs under that bin.
2. A piece goes to the most precise such bin, and to manual review only if there's none.
3. An address with no valid reading goes to manual review.
4. A plan is refused if two ranges of equal priority overlap and have different bins, and ranges
   that share no address are never called an overlap.
5. When the readings disagree, the answer names something to reread, and never a character that
   makes no difference.
6. Nothing that a scanner reads, and no mistake in a plan, stops the sorting program.
