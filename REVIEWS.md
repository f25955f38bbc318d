# Reviews

## 2027-01-07, at 4e8bee4

I found no wrong bin, reread or refusal, and two bugs of speed. Pieces are in the small caller's
notation, and each time is the CPU time of one call.

What I tried, all through C:
- 23,000 random plans with aliases and names that match loosely, and 594,000 pieces on the 15,000
  that were accepted. A model in Python of README.md's and NOTES.md's rules agreed on each bin,
  outcome, reread and refused line.
- Odd text: several scripts, ligatures, odd quotes and spaces, keywords as names, odd house numbers,
  a byte order mark, CR LF, every route and alias twice, one plan inside another, and cut files.
- Plans of 100,000 streets with an alias each, in Latin, Greek, Chinese and Korean, with candidates,
  unread places and gaps. A dozen other large shapes, such as 100,000 names for one street, 20,000
  nested districts and 300,000 codes with letters.

### Bugs

**1. Two to four unread characters in a Chinese or Korean street take 5 to 40 s for one piece.**
This prints a plan of 100,000 routes, whose names are drawn from 3,000 characters:

    import random
    random.seed(1)
    print("format 99999\ndistrict North\ncarrier Ann in North\ncarrier Bo in North")
    for i in range(100000):
        name = "".join(chr(0x4e00 + random.randrange(3000)) for _ in range(2 + i % 3)) + "路"
        print("route", 10000 + i // 250, "street", name, "to", ["Ann", "Bo"][i % 2])

Each of these rightly goes to North:

    10000|*路|12       3 ms
    10000|??路|12      4.6 s
    10000|???路|12     11 s
    10000|????路|12    24 s, and still 18 s with only 10,000 routes
    10000|???로|12     39 s, with 0xac00 and 로 in the script

They should take milliseconds. The ticket for partly read streets (e3070c2) says that with 100,000
streets "a piece with a few doubts or one gap should take a few milliseconds at most". README.md
gives 20 ms for three unread places at the start of a Korean name. Its warning is of *many* unread
places, with 0.4 s for nine. These names are only a few characters long, so this is an ordinary scan.

**2. Streets that share no house number are 7 or 8 times slower than README.md says, if each has a
range of houses.** This is minor, since few plans have that shape. After the four lines above:

    for i in range(500000):
        print(f"route {10000 + i // 250} street s{i} houses {i * 10}-{i * 10 + 9} to", ["Ann", "Bo"][i % 2])

`||` rightly goes to North with the street to reread, but takes 58 s, or 8 s with 100,000 routes.
README.md gives 8 s and about 1 s. With one house to a street, 100,000 routes do take 0.7 s.

### For the owner to decide

These follow the rules as written, but each sends mail to the wrong carrier with nothing to reread.
In 2 to 5, the plan has `route 10115 to Ann`, and the street is Bo's there at priority 1.

1. **An alias takes over a real street of that name.** Say 10116 has King Street for Bo, and Station
   Road for Cy at priority 1. Add `alias "Station Road" for "King Street"`, for a street that was
   renamed in 10115. The plan is accepted, and `10116|King Street|1` goes from Bo to Cy. Should an
   alias be able to name its codes?
2. **An exact name in any code stops a loose match in this one.** If Bo's route says `"Mill Ln."`,
   `10115|Mill Ln|1` is his. Add `alias "Mill Ln" for "Mill Lane"` for a street in 20000, and it goes
   to Ann. Likewise `RUE EMILE` misses Bo's Rue Émile if 20000 has a Rue Emile.
3. **Some everyday spellings don't match.** Greek capitals drop their accents, so `ΟΔΟΣ ΑΘΗΝΑΣ` misses
   Bo's Οδός Αθηνάς and goes to Ann. So do `Зеленая` for Зелёная, `RUE DU COEUR` for Rue du Cœur,
   `O‘Neil Road` for O'Neil Road, and `Mill Lane,` with its comma.
4. **Curly quotes become part of a name.** A route with `street “Broadway”` is accepted, and
   `10115|Broadway|1` goes to Ann. The same goes for an alias.
5. **A street of only punctuation counts as read.** `10115|---|1` and `10115|.|1` go to Ann.
6. **A plan that's cut inside its last line can be accepted with another bin.** If `to Walk12` loses
   its last character, the mail goes to Walk1. README.md only warns of a cut between lines.

The limits that the owner has already settled are as README.md says. A code that the plan leaves out
is ignored as a reading, and examples/town.plan cut before its exceptions sends the school's mail to
Bo. A call has no time limit: a letter and 40 unread places took 26 s, and 50,000 wide ranges of codes
took 39 s to compile.

## 2027-01-07, again, at 38bb210

I found no new bug. The code hasn't changed, so the two above are still open.

What I tried, all through C, on a release build:
- Unread places among letters that fold, combine or vanish, in Latin, Greek, Cyrillic, Hebrew,
  Devanagari, kana and Hangul. A model in Python filled the place with each of 1,884 characters, and
  agreed on the bin and the reread for 29,852 pieces. Over half of those name a place in the street.
- Eight plans of about 350,000 routes, with sides, blocks and exceptions, and streets like those of
  English, German, Vietnamese, Hindi, Thai and Russian. Of 9,600 smudged pieces, 99% took under 5 ms
  and none over 12 ms. Every answer was the same with the routes shuffled, and from the library as
  it was before aliases (b24461d).
- About 20 other shapes of plan, such as a line for each of a million addresses, a priority for each
  line, and a region hidden by exceptions for codes, sides or houses. The slowest piece was `||`, at
  1 s under 500,000 ranges of 11-digit codes. The slowest to compile took 6 s, for 400,000 routes
  that each span up to 300 codes.
- Eight threads that share a plan while they compile others, 10,000 short threads, and eight reloads
  of a large plan. No answer changed, and the memory in use didn't grow.
- Running out of memory at 6,000 points inside `sortplan_TRY`, after which the plan still sorted as
  before. 400,000 cut or damaged plans and random scans, each beside an unreadable page, didn't crash.
- Odd numbers and quotes in a route, a plan in UTF-16, and one reached through a link or a pipe.

### For the owner to decide

These also follow the rules as written. The first four send mail to the wrong carrier with nothing
to reread. In 2 to 4, the plan has `route 10115 to Ann`, and the street is Bo's there at priority 1.

1. **A house number's last digit that's read as a letter becomes a suffix.** Under
   examples/town.plan, 10 Mill Lane is Cy's, but `10115|Mill Lane|1O` goes to Bo as house 1. Likewise
   `2l` goes to Cy, though 21 is Bo's. The same slip in a code, `1O115`, goes to manual review. Should
   O, I and l be suffixes? Also, a space among the candidates is dropped, so `2[3 ]` goes to Bo,
   though house 2 is Cy's.
2. **An unread place is one Unicode character, which can be less than a scanner sees as one.** The
   first cell of Bo's สีลม has two, so `10115|?ลม|1` goes to Ann, while `??ลม` and `*ลม` go to North.
   `गां? मार्ग` misses गांधी मार्ग in the same way. So does a candidate й that's given as и and a
   breve, since that's two candidates. README.md doesn't warn of this.
3. **A plan can't name a street that has a `"` in it,** even as an alias. Hebrew names such as רש"י
   are often typed that way. Bo's route can have the Hebrew mark U+05F4 there, or nothing, but a piece
   with `"` matches neither, and goes to Ann.
4. **Loose matching joins numbers.** `10115|Road 12|1` goes to Bo if his street is Road 1-2, and so
   does Calle 15 for Calle 1.5. README.md's warning about Parkway covers this, but a plan's author
   may not think of it. In the other direction, `MUELLERSTRASSE` misses Müllerstraße, and `中山１路`
   with a wide digit misses 中山1路.
5. **`carrier Walk #1 in North` declares Walk in no district,** since the rest is a comment. Pieces
   that should go to North then go to manual review. That's the harm for which `Walk#1` is refused.
