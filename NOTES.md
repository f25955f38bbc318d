# Notes

## Open questions
- **What makes a reading valid?** SPEC.md doesn't say. Here a reading is valid if the plan has a
  route for it, and that route doesn't say `nowhere`. So a plan that leaves out a real address
  makes its neighbors look more certain than they are.
- **Are all of a center's postal codes the same length?** Here they are, so a ZIP+4 code goes to
  manual review under a plan of five digits.
- **Can a street be partly read?** SPEC.md only speaks of codes and house numbers, so here a street
  is either read in full or not at all.
- **Should a plan say where it ends?** Here it doesn't, so a file that's cut short between lines is
  accepted without its last routes. The alternative is to require a closing line.
- **How long may a call take?** Here there's no limit, and README.md gives the shapes of plan that
  take minutes. The alternative is a limit on work, past which a plan is refused or a piece goes to
  manual review, against rule 2.

## Rules that must always hold
1. A piece goes to a bin only if every valid reading of its address belongs under that bin, the
   readings with a suffix included.
2. A piece goes to the most precise such bin, and to manual review only if there's none.
3. An address with no valid reading goes to manual review.
4. A plan is refused if two ranges of equal priority overlap and have different bins, and ranges
   that share no address are never called an overlap.
5. When the readings disagree, the answer names something to reread, and never a character, a street
   or a house number that makes no difference.
6. Nothing that a scanner reads, and no mistake in a plan, stops the sorting program.

## Other rules
- A candidate that can't be in its place, such as a letter O where the format has a digit, is
  dropped. So is a letter in a house number, unless it's a suffix. Letters in codes may be in either
  case, and sort after digits.
- A code of the wrong length has no valid reading.
- A house number has as many characters as the scanner gives, or any number if it gives none.
  Leading zeros don't count, so `?2` may be house 2.
- House numbers and priorities have up to 18 digits, not counting a suffix. A longer one is refused
  in a plan, and a longer house number on a piece has no valid reading.
- Street names match regardless of case, of the kind and number of spaces around their words, and of
  invisible characters such as soft hyphens. I, i, İ and ı are one letter. Bin names have to match
  exactly.
- Where README.md has a street matched loosely, an accent is a mark that Unicode can separate from
  its letter, so ø and ł stay as they are. U+2010 and U+2011 are hyphens too, and a dash isn't.
- A street that the plan doesn't name is only covered by routes that name no street.
- A street that isn't UTF-8, or has U+FFFD or a control character other than spacing, counts as
  unread on a piece, and is refused in a plan.
- An overlap is refused even where an exception hides it. `review` and `nowhere` count as bins
  there. The refusal names the first line that has an overlap.
- A backward range is refused, and so is a route with no house, such as `houses 4 odd`.
- Spaces and tabs separate a plan's words. Any other space, such as a no-break one, is refused
  outside quotes and comments. Lines end with LF or CR LF, and any other line break is refused.
- A plan with a format and no routes is accepted, and sends everything to manual review.
- The character to reread is the one that leaves the fewest levels of the hierarchy undecided, on
  average over its candidates that can be right. A tie goes to the earliest, with the code first.
- In choosing what to reread, all the letters that a suffix may be are one candidate, after 9.
- If no character helps by itself, each in turn is supposed to be its lowest candidate that leaves
  the readings in disagreement. The first that has no such candidate is named. If they all have one,
  the unread street or house number is named.
- If both of those are unread, and just one would settle the bin by itself over all the valid
  readings, whatever their code, that one is named. Otherwise the house number is named if the
  supposed code needs it on some street, and the street if not. If that code needs both, either may
  be named.
