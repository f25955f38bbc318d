#!/bin/sh
# Checks how the small caller reads plans and pieces, and what it prints.
set -eu

dir=tmp/sorter
hosts/c/build.sh hosts/c/sorter.c $dir

# Runs the sorter on a plan and a piece, and expects it to fail and say why.
expect_failure() {
  status=0
  printf '%s\n' "$2" | $dir/program "$1" > $dir/failure.txt 2>&1 || status=$?
  test "$status" = 1
  grep -qF "$3" $dir/failure.txt
}

{ cat examples/town.plan; echo 'route 10115 houses 98-200 to Dee'; } > $dir/overlap.plan
expect_failure $dir/overlap.plan '' "$dir/overlap.plan:13: line 26 has the same priority"
expect_failure $dir/missing.plan '' "$dir/missing.plan: "
expect_failure examples/town.plan '101[15||' "isn't CODE|STREET|HOUSE"
expect_failure examples/town.plan '10115|Mi[l Lane|12' "isn't CODE|STREET|HOUSE"
expect_failure examples/town.plan '10115' "isn't CODE|STREET|HOUSE"

# In this plan, whatever is taken for another street or house goes to Ann.
cat > $dir/lane.plan <<'END'
format 99999
district North
carrier Ann in North
carrier Bo in North
route 10100-10199 to Ann
route 10115 street "Mill Lane" houses 23 priority 1 to Bo
route 10200 street Königstraße to Bo
route 10200 street Elm to Ann
END

expect_answer() {
  answer=$(printf "$1\n" | $dir/program $dir/lane.plan)
  test "${answer%" $2"}" != "$answer"
}

expect_answer '10115|M?ll Lane|23' 'North (district), reread character 2 of the street'
expect_answer '10115|M*|23' 'North (district), reread the street'
expect_answer '10200|K[öa]nigstraß?|1' 'Bo (carrier)'
expect_answer '10200|Kö*|1' 'Bo (carrier)'
expect_answer '10200|K[ö\377]nigstraße|1' 'North (district), reread the street'
expect_answer '10200|K?\200nigstraße|1' 'North (district), reread the street'

# Prints a piece of Bo's once for each of its characters, with a mark in that character's place.
# In the mark, & stands for the character.
smudge() {
  for at in $(seq 16); do echo '10115|Mill Lane|23' | sed "s/[^|]/$1/$at"; done
}

# Whichever character is in doubt, the piece stays in Bo's bin or the one above it.
{ smudge '?'; smudge '[&7]'; smudge '[7&]'; } | $dir/program $dir/lane.plan > $dir/smudged.txt
test "$(grep -c -e ' Bo (carrier)$' -e ' North (district), reread' $dir/smudged.txt)" = 48

printf '10115|Mill Lane|2\0003\n' | $dir/program $dir/lane.plan | grep -qF "isn't CODE|STREET|HOUSE"

# A control byte anywhere in a house number never leaves part of it to be sorted on.
for byte in $(seq 0 9) $(seq 11 31) 127; do
  stray="\\$(printf %03o "$byte")"
  printf "10115|Mill Lane|${stray}23\n10115|Mill Lane|2${stray}3\n"
done | $dir/program $dir/lane.plan > $dir/strays.txt || test $? = 1
test "$(grep -ac -e ' review (no valid reading)$' -e "isn't CODE" $dir/strays.txt)" = 64
