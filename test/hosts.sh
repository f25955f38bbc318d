#!/bin/sh
# Builds the library and the C programs that call it, and runs them.
set -eu

stet build --lib c sortplan.stet -o dist/c

build() {
  cc -O2 -Wall -Wextra -Werror -iquote dist/c "hosts/c/$1.c" dist/c/sortplan_rt.c \
    dist/c/libsortplan.a -pthread -o "dist/$1"
}

build interface_test
dist/interface_test

# README.md's example gives a whole name, as programs did before a street could have places.
sed -n '/^```c$/,/^```$/p' README.md | grep -v '^```' > dist/example.c
cc -O2 -Wall -Wextra -Werror -iquote dist/c dist/example.c dist/c/libsortplan.a -pthread \
  -o dist/example
test "$(dist/example)" = "$(printf 'bin 1\nreread house[1]')"

build sorter
dist/sorter examples/town.plan < examples/pieces.txt > dist/sorted.txt
diff examples/sorted.txt dist/sorted.txt

# Runs the sorter on a plan and a piece, and expects it to fail and say why.
expect_failure() {
  status=0
  printf '%s\n' "$2" | dist/sorter "$1" > dist/failure.txt 2>&1 || status=$?
  test "$status" = 1
  grep -qF "$3" dist/failure.txt
}

{ cat examples/town.plan; echo 'route 10115 houses 98-200 to Dee'; } > dist/overlap.plan
expect_failure dist/overlap.plan '' 'dist/overlap.plan:13: line 26 has the same priority'
expect_failure dist/missing.plan '' 'dist/missing.plan: '
expect_failure examples/town.plan '101[15||' "isn't CODE|STREET|HOUSE"
expect_failure examples/town.plan '10115|Mi[l Lane|12' "isn't CODE|STREET|HOUSE"
expect_failure examples/town.plan '10115' "isn't CODE|STREET|HOUSE"

# In this plan, whatever is taken for another street or house goes to Ann.
cat > dist/lane.plan <<'END'
format 99999
district North
carrier Ann in North
carrier Bo in North
route 10100-10199 to Ann
route 10115 street "Mill Lane" houses 23 priority 1 to Bo
route 10200 street Königstraße to Bo
route 10200 street Elm to Ann
END

expect_answer() {
  answer=$(printf "$1\n" | dist/sorter dist/lane.plan)
  test "${answer%" $2"}" != "$answer"
}

expect_answer '10115|M?ll Lane|23' 'North (district), reread character 2 of the street'
expect_answer '10115|M*|23' 'North (district), reread the street'
expect_answer '10200|K[öa]nigstraß?|1' 'Bo (carrier)'
expect_answer '10200|Kö*|1' 'Bo (carrier)'
expect_answer '10200|K[ö\377]nigstraße|1' 'North (district), reread the street'
expect_answer '10200|K?\200nigstraße|1' 'North (district), reread the street'

# Prints a piece of Bo's once for each of its characters, with a mark in that character's place.
# In the mark, & stands for the character.
smudge() {
  for at in $(seq 16); do echo '10115|Mill Lane|23' | sed "s/[^|]/$1/$at"; done
}

# Whichever character is in doubt, the piece stays in Bo's bin or the one above it.
{ smudge '?'; smudge '[&7]'; smudge '[7&]'; } | dist/sorter dist/lane.plan > dist/smudged.txt
test "$(grep -c -e ' Bo (carrier)$' -e ' North (district), reread' dist/smudged.txt)" = 48

printf '10115|Mill Lane|2\0003\n' | dist/sorter dist/lane.plan | grep -qF "isn't CODE|STREET|HOUSE"

# A control byte anywhere in a house number never leaves part of it to be sorted on.
for byte in $(seq 0 9) $(seq 11 31) 127; do
  stray="\\$(printf %03o "$byte")"
  printf "10115|Mill Lane|${stray}23\n10115|Mill Lane|2${stray}3\n"
done | dist/sorter dist/lane.plan > dist/strays.txt || test $? = 1
test "$(grep -ac -e ' review (no valid reading)$' -e "isn't CODE" dist/strays.txt)" = 64

# Writes a plan of 100,000 streets. Their names are drawn from the 3,000 characters that begin with
# the first argument, and end with the second.
draw_plan() {
  python3 -X utf8 - "$1" "$2" > dist/drawn.plan <<'END'
import random, sys
random.seed(1)
print("format 99999\ndistrict North\ncarrier Ann in North\ncarrier Bo in North")
for i in range(100000):
    name = "".join(chr(ord(sys.argv[1]) + random.randrange(3000)) for _ in range(2 + i % 3))
    print("route", 10000 + i // 250, "street", name + sys.argv[2], "to", ["Ann", "Bo"][i % 2])
END
}

# The sorter gets 3 s of CPU time to compile that plan and name a character of this street.
expect_quick_reread() {
  answer=$(ulimit -t 3 && echo "10000|$1|12" | dist/sorter dist/drawn.plan)
  test "${answer%" North (district), reread character $2 of the street"}" != "$answer"
}

draw_plan 一 路
expect_quick_reread '??路' 1
expect_quick_reread '???路' 3
expect_quick_reread '????路' 1
draw_plan 가 로
expect_quick_reread '???로' 1

# This takes a few seconds, but would take hours if a search visited every pair of routes.
build scale_test
timeout 120 dist/scale_test
