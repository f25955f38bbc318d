# Notes

## Open questions
None.

## Rules that must always hold
1. A piece goes to a bin only if every valid reading of its address belongs under that bin, the
   readings with a suffix included, and those with the digit that a suffix O, I or L looks like.
   Where an alike street stands in for a reading's own, the reading belongs where that one's does.
2. A piece goes to the most precise such bin, and to manual review only if there's none.
3. An address with no valid reading goes to manual review.
4. A plan is refused if two ranges of equal priority overlap and have different bins, and ranges
   that share no address are never called an overlap.
5. When the readings disagree, the answer names something to reread, and never a character, a street
   or a house number that makes no difference.
6. Nothing that a scanner reads, and no mistake in a plan, stops the sorting program.
7. A piece with a partly read street goes to just the bin that its spellings have in common when
   each is sorted as a whole name, leaving out those with no valid reading.
8. A piece gets the same answer whichever of its street's names it has, when that name is read in
   full.
9. The rules for aliases change no answer of a plan that has none.

## Other rules
- A candidate that can't be in its place, such as a letter O where the format has a digit, is
  dropped. So is a letter in a house number, unless it's a suffix. Letters in codes may be in either
  case, and sort after digits.
- A house number has as many characters as the scanner gives, or any number if it gives none.
  Leading zeros don't count, so `?2` may be house 2.
- House numbers and priorities have up to 18 digits, not counting a suffix. A longer one is refused
  in a plan, and a longer house number on a piece has no valid reading.
- Street names match regardless of case, of the kind and number of spaces around their words, and of
  invisible characters such as soft hyphens. I, i, İ and ı are one letter. Bin names have to match
  exactly.
- When a street's name is compared again without its hyphens, those include U+2010 and U+2011, but
  no dash. ł, ø, đ, ħ and ŧ then match l, o, d, h and t, and no other letter with a stroke does.
- Two marks on one letter match in either order if Unicode says that they do. In a loose match that
  holds even if a space or a full stop came between them, and a mark from another script doesn't
  keep a Latin letter's accents from being left out.
- A name that matches several streets loosely stands for just those. Several names of one street
  are one match.
- Two streets aren't alike just because a third is alike to both. A street that another stands in
  for is still a street of its own in choosing what to reread.
- Some route has to use an alias's second name itself. Routes that use its aliases don't count, and
  nor does a name that only matches it loosely.
- An alias for its own name is refused, since its second name is then an alias.
- A plan with several faults is refused for its first line that can't be read, or else its first
  alias at fault, or else its first overlap.
- A place of a street has candidates, or is one unread character, or is a gap. An empty list of
  candidates is an unread character, as it is in a code. If a piece has places, its whole name is
  ignored.
- An unread character may be an invisible one, an accent by itself, or one like ß that stands for
  several letters. So `Mill? Lane` can be Mill Lane, and `Stra?e` can be Strasse.
- Any of Unicode's numerals, such as Ⅳ or 〇, keeps a street's name from being blank. An accent by
  itself doesn't, and nor does an invisible letter. A bin's name needs no letter or digit.
- If any spelling of a street is blank or damaged, the whole street counts as unread.
- A street that the plan doesn't name is only covered by routes that name no street.
- A street that isn't UTF-8, or has U+FFFD or a control character other than spacing, counts as
  unread on a piece, and is refused in a plan.
- An overlap is refused even where an exception hides it. `review` and `nowhere` count as bins
  there. The refusal names the first line that has an overlap. Routes can overlap under different
  names of one street, and the refusal then gives the name that isn't an alias.
- A backward range is refused, and so is a route with no house, such as `houses 4 odd`.
- Spaces and tabs separate a plan's words. Any other space, such as a no-break one, is refused
  outside quotes and comments. Lines end with LF or CR LF, and any other line break is refused.
- A plan with a format and no routes is accepted, and sends everything to manual review.
- The character to reread is the one that leaves the fewest levels of the hierarchy undecided, on
  average over its candidates that can be right. A tie goes to the code, then the street, then the
  house number, and to the earliest place in each.
- A street's places are counted as they were given, spaces included. Its candidates that leave the
  same streets are one candidate, and all the streets that the plan doesn't name are one street.
  All the plan's streets count there, even those with no valid reading, and it makes no difference
  which of a street's names a candidate leaves.
- A place in the street is only named if it helps by itself, and never in a street that has a gap or
  counts as unread.
- In choosing what to reread, all the letters that a suffix may be are one candidate, after 9.
- If no character helps by itself, each of the code's and the house number's in turn is supposed to
  be its lowest candidate that leaves the readings in disagreement. The first that has no such
  candidate is named. If they all have one, the unread street or house number is named. Here and
  below, a street that can be several counts as unread, over just those streets.
- If both of those are unread, and just one would settle the bin by itself over all the valid
  readings, whatever their code, that one is named. Otherwise the house number is named if the
  supposed code needs it on some street, and the street if not. If that code needs both, either may
  be named.
