# Notes

## Rules that must always hold
1. A piece goes to a bin only if every valid reading of its address belongs under that bin, the
   readings with a suffix included, and those with the digit that a suffix O, I or L looks like.
   Where an alike street stands in for a reading's own, the reading belongs where that one's does.
2. A piece goes to the most precise such bin, and to manual review only if there's none.
3. An address with no valid reading goes to manual review.
4. A plan is refused if two ranges of equal priority overlap and have different bins, and ranges
   that share no address are never called an overlap.
5. When the readings disagree, the answer names something to reread, and never a character, a street
   or a house number that makes no difference.
6. Nothing that a scanner reads, and no mistake in a plan, stops the sorting program.
7. A piece with a partly read street goes to just the bin that its spellings have in common when
   each is sorted as a whole name, leaving out those with no valid reading.
8. A piece gets the same answer whichever of its street's names it has, when that name is read in
   full.

## Other rules

### Plans
- Spaces and tabs separate a plan's words. Any other space, such as a no-break one, is refused
  outside quotes and comments. Lines end with LF or CR LF, and any other line break is refused.
- A bin's name has to match exactly, and needs no letter or digit.
- A backward range is refused, and so is a route with no house, such as `houses 4 odd`.
- Some route has to use an alias's second name itself. Routes that use its aliases don't count, and
  nor does a name that only matches it loosely. An alias for its own name is refused.
- An overlap is refused even where an exception hides it, and `review` and `nowhere` count as bins
  there. The refusal calls the street by the name that isn't an alias.
- A plan with a format and no routes is accepted, and sends everything to manual review.

### Codes and house numbers
- A candidate that can't be in its place is dropped, such as a letter O where the format has a
  digit, or a letter in a house number that isn't a suffix.
- Letters in codes may be in either case, and sort after digits.
- A house number has as many characters as the scanner gives, or any number if it gives none.
  Leading zeros don't count, so `?2` may be house 2.
- House numbers and priorities have up to 18 digits, not counting a suffix. A longer one is refused
  in a plan, and a longer house number on a piece has no valid reading.

### Streets
- Two names are the same regardless of the kind and number of spaces around their words, and of
  invisible characters such as soft hyphens. I, i, İ and ı are one letter, and two marks on one
  letter match in either order if Unicode says that they do.
- A loose match leaves out the hyphens U+2010 and U+2011 too, but no dash. Two marks then match in
  either order even if a space or a full stop came between them, and a mark from another script
  doesn't keep a Latin letter's accents from being left out.
- A name is damaged if it isn't UTF-8, or has U+FFFD or a control character other than spacing, and
  it's then treated as a blank one is. Any of Unicode's numerals, such as Ⅳ or 〇, keeps a name from
  being blank, but an accent by itself or an invisible letter doesn't.
- A place with no candidates is an unread character, as it is in a code. That character may be an
  invisible one, an accent by itself, or one like ß that stands for several letters. So
  `Mill? Lane` can be Mill Lane, and `Stra?e` can be Strasse.

### What to reread
- The character to reread is the one that leaves the fewest levels of the hierarchy undecided, on
  average over its candidates that can be right. A tie goes to the code, then the street, then the
  house number, and to the earliest place in each. A street's places are counted as they were given,
  spaces included.
- All the letters that a suffix may be are one candidate, after 9.
- In a street, the candidates that leave the same streets are one, whichever of their names they
  leave. Each of the plan's streets counts there, even if it has no valid reading or another stands
  in for it, and all those that the plan doesn't name are one street.
- A place in the street is only named if it helps by itself. If no character does, each of the
  code's and the house number's in turn is supposed to be its lowest candidate that leaves the
  readings in disagreement. The first that has no such candidate is named. If they all have one, the
  unread street or house number is named. Here and below, a street that can be several counts as
  unread, over just those streets.
- If both of those are unread, and either or neither would settle the bin by itself, the house
  number is named if the supposed code needs it on some street, and the street if not. If that code
  needs both, either may be named.
