# sortplan

This is a library for a mail center's sorting program, which is written in C. Scanners often read
only part of an address, and offer several candidates for some of its characters. Each way of
choosing among those is a *reading*. The library compiles the center's sort plan, which says where
each address goes. It then sends each piece of mail to the most precise bin that all of its valid
readings agree on: a carrier's, a district's or manual review. If they disagree, it also names what
is worth reading again.

The library is written in Stet, whose compiler proves that the choice of bin follows the plan.
Reading the plan's text, the rules for comparing street names, and the C interface are only tested.
"What's proved" and "What's only tested" have the details. Read "Limits" before you write a real
plan, since a plan that leaves something out can send mail to the wrong carrier.

## Try it

This plan is examples/town.plan. It declares the districts and carriers, and its routes then give
them addresses.

```text
# A small town with two districts.
format 99999

district North
district Hills in North
district South
carrier Ann in North
carrier Bo in Hills
carrier Cy in Hills
carrier Dee in South

route 10100-10114 to Ann
route 10115 street "Mill Lane" houses 1-99 odd to Bo
route 10115 street "Mill Lane" houses 2-98 even to Cy
route 10115 street "Quarry Road" to Cy
route 10200-10299 to Dee

# Exceptions: the school takes its mail from Ann, the forties were pulled down, and the army post
# is sorted by hand.
route 10115 street "Mill Lane" houses 17 priority 1 to Ann
route 10115 street "Mill Lane" houses 40-49 priority 1 to nowhere
route 10250 priority 1 to review

# People often shorten this one.
alias "Mill Ln" for "Mill Lane"
```

hosts/c/sorter.c is a small caller, in which lines of text stand in for the scanner. Each line is
one piece, written as `CODE|STREET|HOUSE`: its postal code, its street's name and its house number.
`[38]` is a 3 or an 8, `?` is a character that wasn't read, and an empty field wasn't read at all.
In a street, `*` is a gap of any length.

You need `stet` and a C compiler. From this folder, these commands build the library and the small
caller, and sort some pieces by that plan:

```sh
stet build --lib c sortplan.stet -o dist/c
cc -O2 -iquote dist/c hosts/c/sorter.c dist/c/libsortplan.a -pthread -o dist/sorter
dist/sorter examples/town.plan < examples/pieces.txt
```

The first may warn that `unusual_steps` is slow to work out, which is harmless. That's a table of
Unicode's characters, and it's computed during the build so that no piece has to wait for it. The
last command prints each piece with its bin:

```text
10115|Mill Lane|23         Bo (carrier)
10115|Mill Ln|23           Bo (carrier)
[17]0115|Mill Lane|?3      Bo (carrier)
10115|Mill Lane|2[38]      Hills (district), reread digit 2 of the house number
10115|Mill Lane|[17]7      North (district), reread digit 1 of the house number
10115||23                  Hills (district), reread the street
10115|Mi[l1][l1] L?ne|23   Bo (carrier)
10115|*ry Road|23          Cy (carrier)
10115|[MQ]*|23             Hills (district), reread the street
10115|[MQ]??????????|23    Hills (district), reread character 1 of the street
10[12]00||                 review (no common bin), reread character 3 of the code
10115|Mill Lane|4?         Cy (carrier)
10115|Mill Lane|4[05]      review (no valid reading)
10250||                    review (as planned)
```

For example, `2[38]` is Bo's house 23 or Cy's house 28, so that piece goes to Hills, the district
that they share. But `[17]0115` can only be 10115, since the plan has no code 70115.

To ship the library, write `release` in place of `build`.

## A plan

A plan is UTF-8 text with one statement on each line, as in examples/town.plan. `#` begins a
comment, and a name that has spaces or a `#` goes in straight double quotes. A plan is refused if a
`#` touches the end of an unquoted word, or if `“`, `”` or `„` stands outside quotes and comments.

    format FORMAT
    district NAME [in DISTRICT]
    carrier NAME [in DISTRICT]
    route CODE[-CODE] [street NAME] [houses N[-N]] [odd | even] [priority N] to BIN
    alias NAME for NAME

- The format comes first. It has up to 12 places, and each is `9` for a digit, `A` for a letter or
  `X` for either, as in `99999` or `A9A9A9`. Codes are written without spaces or hyphens.
- Declare a bin before you use it. Districts can be nested.
- A route covers every street, house or side unless it names one. Ranges include both ends.
- An exception is a route with a higher priority. The default is 0.
- In place of a bin, write `review` for manual review, or `nowhere` for addresses that don't exist.
- A reading is *valid* if a route covers it, and the one of highest priority doesn't say `nowhere`.
- A plan is refused if two routes of equal priority send one address to different places.

An alias gives a street another name, such as an abbreviation or an old name:

    alias "Mill Ln" for "Mill Lane"

- The two names are then one street, in every code. A piece may have either, and so may a route, so
  routes under different names can overlap. A street may have any number of aliases.
- The line may stand anywhere after the format. Its names are written and compared as a route's
  street is, and a piece matches an alias as it does any street: exactly, loosely or partly read.
- The plan is refused, with the alias's line, if no route uses the second name, if the second name
  is itself an alias anywhere in the plan, or if an earlier line gives the same alias to another
  street. Giving it to the same street again is harmless.

## An address

A piece's street is the plan's street of the same name, in any case. If there's none, the names are
compared again without spaces, accents on Latin letters, full stops, hyphens and apostrophes (`'`
and `’`), and with ł, ø, đ, ħ and ŧ as l, o, d, h and t. If just one of the plan's streets then
matches, it's that street, so `MillLane` is Mill Lane. If several do, it can be any of those.
If none does, it's a street that the plan doesn't name. But a name with no letter or digit, in any
script, is *blank*. It counts as unread on a piece, and is refused in a plan.

Two of the plan's streets are *alike* if a name of one matches a name of the other in that loose
way, aliases included. If a code's routes don't name a street, but name just one that's alike, the
street's addresses in that code go wherever that one's go. A route counts for every code in its
range, whatever its houses, priority or bin. So `ST JOHNS ROAD` finds this code's St. John's Road,
even if another code has a St Johns Road. Overlaps are judged by the routes as they're written.

A street may be given place by place instead. Each place is one or more candidates, an unread
character, which may be a space, or a gap, which may be any run of characters or none. Each way of
filling them spells a name, which stands for what it would if it were read in full, and the piece
has the readings of them all. If any spelling is blank or damaged, as with `???`, `*` or `?.`, the
street counts as unread. A place can be named for rereading, unless the street has a gap or counts
as unread.

In a house number of two or more characters, a letter from A to Z in the last place, in either case,
is a suffix. 12A goes wherever house 12 goes, and plans don't name suffixes. So `12[4A]` and `12?`
can each be house 12 as well as one of the 120s, and that last place can be named for rereading.
There an O may also be a 0, and an I or an L may also be a 1, so `1O` is sorted as `1[0O]` is.

## Calling it

This program compiles a plan and sorts one piece. Build it as you did the small caller.

```c
#include <stdio.h>
#include "sortplan.h"

#define BYTES(text) ((sortplan_Bytes){(const uint8_t *)text, sizeof text - 1})

int main(void) {
  sortplan_PlanOrRefusal plan = sortplan_Plan_compile(BYTES(
      "format 999\n district North\n carrier Ann in North\n carrier Bo in North\n"
      "route 100-199 odd to Ann\n route 100-199 even to Bo\n"));
  if (plan.kind == sortplan_PlanOrRefusal_failed) {
    sortplan_Text why = plan.failed.message;
    fprintf(stderr, "line %d: %.*s\n", (int)plan.failed.line, (int)why.size, why.data);
    sortplan_drop_Refusal(&plan.failed);
    return 1;
  }

  // Give each character's candidates. Whatever is empty or left out, like the street, wasn't read.
  sortplan_Bytes code[] = {BYTES("17"), BYTES(""), BYTES("5")};
  sortplan_Bytes house[] = {BYTES("2"), BYTES("38")};
  sortplan_Address address = {.code = {code, 3}, .house = {house, 2}};

  sortplan_Decision decision = sortplan_Plan_sort(&plan.ok, &address);
  printf("bin %d\n", (int)decision.bin);  // bin 1, which is North
  if (decision.reread.kind == sortplan_Reread_house_digit) {
    printf("reread house[%d]\n", (int)decision.reread.house_digit);  // reread house[1]
  }
  sortplan_drop_Plan(&plan.ok);
}
```

To give a street place by place, set `street_places`, and `street` is then ignored. This is
`[MH]?l*`:

    sortplan_StreetPlace places[] = {
        {.kind = sortplan_StreetPlace_one_of, .one_of = BYTES("MH")},
        {.kind = sortplan_StreetPlace_unread},
        {.kind = sortplan_StreetPlace_one_of, .one_of = BYTES("l")},
        {.kind = sortplan_StreetPlace_gap},
    };
    address.street_places = (sortplan_StreetPlaceSlice){places, 4};

Bin 0 is manual review, and the plan's bins follow in the order that it declares them. Threads can
share a plan, and each should leave a call a little over 1 MB of stack. dist/c/sortplan.h documents
the rest, and NOTES.md has the finer rules.

## Limits

### Mail can go to the wrong carrier

The library trusts the plan to be whole, and to say what was meant:
- A plan has to list every real address, since only a reading with a route is valid. If it leaves
  out 10117, then `1011[57]` goes to 10115's bin with nothing to reread.
- A plan needs no closing line, so a file that's cut short between lines is accepted without its
  last routes. One that's cut inside its last line may be too, as if `to Walk12` were `to Walk1`.
- `Walk #1` is Walk and a comment unless it's in quotes. So `to Walk #1` sends mail to Walk, and
  `carrier Walk #1 in North` declares Walk in no district.

A street that the plan doesn't name doesn't count as unread. So if a name isn't recognized, its
piece goes to the code's usual bin with nothing to reread:
- Nothing is abbreviated by itself, so without an alias `Hill Ln` is another street than Hill Lane.
- Other ways to write a name need an alias too, such as Greek capitals without accents, UE for ü, or
  a name with a trailing comma.
- A plan's names can't hold `"`, even in an alias.
- An unread place is one Unicode character, so a smudged Thai or Hindi cell is better given as a
  gap.
- If a code's routes name both Park Way and Parkway, neither stands in for another code's Park-Way.
  Nor does one stand in for a street that the code names, even for a single house. Where they're all
  one street, use aliases.

Two different streets can be taken for one:
- An alias holds in every code, even where a real street has that name.
- A code whose routes name Park Way has to name Parkway too if both exist there, or Parkway's mail
  goes where Park Way's does.
- Loose matching joins numbers, so Road 12 matches Road 1-2.

A misread house number can be taken for another house:
- Only O, I and L are taken for digits, so `1B` is never house 18.
- A space among a house number's candidates is dropped, so `2[3 ]` is never house 2.

### Mail can get only a district, or manual review

- All of a center's codes have one length. One of another length, such as a ZIP+4 code under a plan
  of five digits, has no valid reading. A space counts as a character, so give `K1A 0B1` without it.
- A house number with a space or a hyphen in it, such as `12 A` or `12-14`, has no valid reading.
- O, I and L are only taken for digits where a suffix can stand, so `l2` has no valid reading. A
  real 1O or 2L gets only the bin that it shares with 10 or 21, if the plan has that house.
- A spelling that matches none of the plan's streets is a street that the plan doesn't name, which
  is valid wherever a route that names no street covers it. So in a code with such a route, a piece
  with a partly read street will often get only a district: `Mi[l1]l Lane` may be Mi1l Lane. Listing
  the code's streets in place of that route avoids it.

### A call can be slow, or end the program

- A call has no time limit. The next section gives the plans and pieces that are slow.
- Running out of memory ends the C program, unless the call is inside `sortplan_TRY`.
- Nothing checks that the pointers which C passes are good, and a street's place whose `kind` is
  none of the three ends the program.

## Speed

A plan of 500,000 routes compiles in about 1.5 s and 300 MB. A typical piece then takes 0.05 ms, and
one that's hardly legible a few ms, or half a second if exceptions hide most of the plan. These
shapes of plan are much slower:
- Many streets that each cross many exceptions, where the time grows with their product. With 40,000
  routes for streets that each span 1,000 codes, and an exception for each code, a wholly unread
  address can take 45 s.
- Many wide and differing ranges of codes that overlap, and are only kept apart by their priorities
  or house numbers. The time to compile grows with their square, and 100,000 take 6 minutes.
- Many streets that share no house number. Choosing between an unread street and house number then
  takes about 1 s for 100,000 routes and 5 to 8 s for 500,000, if each street has one house. If each
  has a range of houses, it takes about 10 s and a minute.
- Many streets that are all alike and each have their own codes, or a street whose many routes each
  span many codes that name an alike one. A street gets a copy of its stand-in's routes, so time and
  memory grow with the square. 1,000 such streets take 0.4 s and 300 MB to compile, and a wholly
  unread address then takes 0.4 s.

A partly read street is compared with each of the plan's, however many spellings it has. With
100,000 streets, a few doubts take 0.5 to 5 ms, and a gap up to 5 ms. These are slower:
- Many unread places that fit thousands of streets, if the readings disagree, since each place is
  judged for rereading. One letter and 9 unread places take 0.1 s, and with 19 it's 0.8 s. The time
  grows with the square of their number, so hundreds take minutes. Give a long smudge as a gap.
- A Chinese or Korean name that's unread but for its ending, and so fits most of the plan's. Two to
  four unread places take 0.1 to 0.7 s, or up to 1.5 s if the names use 10,000 characters or more.
- A gap that fits tens of thousands of one code's streets, which can take 15 to 60 ms.
- A few doubts that fit a thousand pairs of streets like Park Way and Parkway, which take 70 ms.
- Other Korean names, where a gap or three unread places at the start take 20 ms.
- Thousands of accents on one letter, in any name. Putting 20,000 in order can take 1 s.

A plan with an alias for each of 100,000 streets compiles in about 0.5 s. Aliases don't slow a piece
with a whole name. A partly read street is compared with each alias too, as with any other name, so
in that plan it takes about twice as long, or 1 to 6 ms.

## What's proved

The rules for sorting and compiling are proved of the plan as its lines were read. Reading those
lines is only tested, and so is which spellings count as one name. The next section has the details.

Of `Plan.sort`, for any candidates that a scanner offers:
- A piece goes to a bin only if every valid reading belongs under it, and no lower bin would do.
  Each choice of candidates that fits the format is a reading, including those with a suffix, and
  with the digit that a last O, I or L looks like, as sorting/readings.stet spells out.
- An address with no valid reading goes to manual review, and no other is said to have none.
- The bin is one of the plan's, and the outcome says truly whether it's a carrier, a district or
  manual review, and for which reason.
- A street that's read in full is the plan's street of that name. If there's none, it can be any
  that matches loosely, and failing that it's a street that the plan doesn't name.
- A piece gets the same answer whichever of its street's names it has, when that name is read in
  full and matches exactly.
- A street that's given place by place has the readings of all its spellings, and no others.
- Something is named for rereading exactly when the valid readings don't all go to one bin.
- What's named makes a difference: swapping it between some two valid readings sends one of them
  elsewhere, or makes it invalid. It may still take more than one reread to get a more precise bin.
- The whole street is only named if it can be several streets, and the whole house number only if it
  was unread. A place in the street is never named if the street has a gap or counts as unread.
- Where the house number is unread, the whole street is never named if the number would settle the
  bin and the street wouldn't. The same holds the other way around. That's judged over all the valid
  readings, whatever their code.

Of `Plan.compile`:
- The plan has the format, bins and streets that were read, and no others. Each alias is one street
  with the name that it's for, on pieces and in routes, and no other names are joined.
- Each address goes just where the routes that were read send it. If its code's routes don't name
  its street, but name just one that's alike, it goes where they send that house on that street.
- If a line can't be read, the plan is refused with that line.
- Otherwise it's refused at the first alias that has one of the three faults under "A plan". One of
  those is that no route uses the second name, and finding the names that routes use is only tested.
- Otherwise it's refused exactly when two routes of equal priority send an address to different
  places. The refusal gives the first line that has such an overlap, and a line that it overlaps.

Of every call to the library, whatever the plan or the scan:
- It ends, and doesn't stop the sorting program, as long as it has enough memory and the stack that's
  asked for above, and C passes it valid values. That doesn't limit how long it takes.

## What's only tested

- Reading a plan's lines: that each good statement is accepted and means what this page says, that
  none is left out, and that lines are counted correctly. Only parts of that are proved: a format
  means what it says, and a code that's accepted is the one that's written.
- Which spellings are the same name, which match loosely, and which are blank or damaged. The proofs
  take sorting/letters.stet and the order of marks in sorting/marks.stet as their definitions, and
  likewise how sortplan.stet decodes a street's UTF-8 and its places.
- That the character that's named is the most helpful one, that a place in the street is only named
  if it helps by itself, and the rule in NOTES.md for choosing between the street and an unread
  house number if both would settle the bin, or neither would.
- That a name which matches just one street loosely gets the same thing to reread as that street's
  exact name. That it gets the same bin is proved.
- That an alias's place in the plan makes no difference to any answer.
- A refusal's wording, `Plan.bin_count` and `Plan.bin_name`.
- The C interface, the small caller, sorting on several threads, and the stack that a call needs.

tests/model.tests compares whole calls, from a plan's text to a decision, with a model that lists
every reading. It draws the formats, hierarchies, routes, aliases and scans of small towns.
sorting/streets.tests does the same for names whose characters fold, combine or vanish.

## Working on it

`stet prove` proves the claims, and `stet test --scripts` runs all the tests, including those in C.

- sortplan.stet has the types and calls that C sees, with their claims, and sortplan_proofs.stet has
  the terms that those use. The work is done in sorting/, where each file's first line says its job.
- A module's own tests are beside it. tests/ has tests of whole calls by subject, and their shared
  plans and helpers are in tests/helpers.tests.
- The scripts in test/ check the C interface, the small caller, this page's examples and speed.
  test/speed.sh prints its timings.
