#!/bin/sh
# Runs the built program on a long history, a huge message, huge enums and deep nesting.
set -e

# Release r has fields r to r + 19 of each message, and has reserved those before.
write_release() {
  awk -v r="$1" -v is_edited="$2" 'BEGIN {
    for (m = 0; m < 1000; m++) {
      print "message M" m " {"
      for (f = r; f < r + 20; f++) print "  uint32 f" f (is_edited ? "" : " = " (f + 15)) ";"
      if (!is_edited) for (f = 1; f < r; f++) print "  reserved " (f + 15) ";"
      print "}"
    }
  }'
}
mkdir shipped
for r in $(seq 50); do write_release "$r" 0 > "shipped/$r.proto"; done
write_release 51 1 > edited.proto
"$PROGRAM" --archive shipped edited.proto > report
write_release 51 0 > expected
sed 's|  //.*||' edited.proto | cmp - expected

# A fix of a release in the middle gets its numbers back, though all of them were reserved later.
write_release 25 1 > edited.proto
timeout 60 "$PROGRAM" --archive shipped --fix-of shipped/25.proto edited.proto > report
sed 's|  //.*||' edited.proto | cmp - shipped/25.proto

# Every other field is replaced, and the new ones have to step over 19,000 to 19,999.
awk 'BEGIN { print "message A {"; for (f = 1; f <= 18000; f++) print "bool f" f " = " f ";"; print "}" }' > old.proto
awk 'BEGIN { print "message A {"; for (f = 1; f <= 18000; f++) print "bool " (f % 2 ? "f" : "g") f ";"; print "}" }' > huge.proto
"$PROGRAM" --release old.proto huge.proto > report
test "$(grep -c '^reserved' huge.proto)" = 9000
grep -q '^bool f17999 = 17999;' huge.proto
grep -q '^bool g18000 = 28000;' huge.proto
cp huge.proto new.proto
"$PROGRAM" --release old.proto --release new.proto huge.proto > report
test ! -s report
cp old.proto fix.proto
timeout 20 "$PROGRAM" --release old.proto --release new.proto --fix-of old.proto fix.proto > report
cmp old.proto fix.proto

awk 'BEGIN { for (d = 0; d < 1000; d++) print "message M { M m;"; for (d = 0; d < 1000; d++) print "}" }' > deep.proto
"$PROGRAM" --first-release deep.proto > report
test "$(grep -c 'm = 16;' deep.proto)" = 1000

# A package is renamed without a mark, and all its messages share a field.
write_package() {
  awk -v p="$1" 'BEGIN {
    print "package " p ";"
    for (m = 0; m < 30000; m++) print "message M" m " { bool id = 1; " (m % 2 ? "bool f" m " = 2; " : "") "}"
  }'
}
write_package p > old.proto
write_package q > moved.proto
code=0
timeout 20 "$PROGRAM" --release old.proto moved.proto 2> errors || code=$?
test "$code" = 2
grep -q 'q.M0 is new, but looks like p.M0\.' errors

# Nested in a new message, each of them gets a warning.
write_package q | sed '1s/$/ message Outer {/; $s/$/ }/' > moved.proto
timeout 20 "$PROGRAM" --release old.proto moved.proto > report
test "$(grep -c warning report)" = 30000
grep -q 'q.Outer.M29999 is new, but looks like p.M29999\.' report

# One mark of 10,000 joins two enums that shipped together.
awk 'BEGIN { for (e = 0; e <= 10000; e++) print "enum E" e " {}" }' > old.proto
awk 'BEGIN { for (e = 0; e < 10000; e++) print "enum " (e == 7777 ? "E10000" : "F" e) " { /* @renamed-from E" e " */ }" }' > joined.proto
code=0
timeout 20 "$PROGRAM" --release old.proto joined.proto 2> errors || code=$?
test "$code" = 2
grep -q 'joined.proto:7778: .* one type of E7777 and E10000,' errors

# Of 18,000 required fields, every other one is deleted, and all but the last are reserved by hand.
awk 'BEGIN { print "message A {"; for (f = 1; f <= 18000; f++) print "required bool f" f " = " f ";"; print "}" }' > old.proto
awk 'BEGIN { print "message A {"; for (f = 1; f < 18000; f++) print (f % 2 ? "required bool f" f : "reserved " f) ";"; print "}" }' > huge.proto
code=0
timeout 20 "$PROGRAM" --release old.proto huge.proto 2> errors || code=$?
test "$code" = 2
grep -q 'A would retire 18000 (f18000)' errors

# Of 18,000 values, every other one is replaced, and the new ones don't step over 19,000.
awk 'BEGIN { print "enum E {"; for (v = 0; v < 18000; v++) print "V" v " = " v ";"; print "}" }' > old.proto
awk 'BEGIN { print "enum E {"; for (v = 0; v < 18000; v++) print (v % 2 ? "W" : "V") v ";"; print "}" }' > huge.proto
timeout 20 "$PROGRAM" --release old.proto huge.proto > report
test "$(grep -c '^reserved' huge.proto)" = 9000
grep -q '^V17998 = 17998;' huge.proto
grep -q '^W17999 = 26999;' huge.proto

# 9,000 pairs of aliases, and 500 aliases of 0, are all renamed and lose their numbers.
write_aliases() {
  awk -v name="$1" -v has_numbers="$2" 'BEGIN {
    print "enum E { option allow_alias = true;"
    for (v = 0; v < 18500; v++) {
      number = has_numbers ? " = " (v < 500 ? 0 : int(v / 2)) : ""
      print name v number ";" (name == "V" ? "" : " // @renamed-from V" v)
    }
    print "}"
  }'
}
write_aliases V 1 > old.proto
write_aliases W 0 > huge.proto
timeout 60 "$PROGRAM" --release old.proto huge.proto > report
write_aliases W 1 | cmp - huge.proto

# The same goes for a fix.
write_aliases W 0 > huge.proto
timeout 60 "$PROGRAM" --release old.proto --fix-of old.proto huge.proto > report
write_aliases W 1 | cmp - huge.proto

# A fix takes all those values from later releases: under names that were renamed away, and under
# names whose numbers were reserved.
mv huge.proto renamed.proto
echo 'enum E {}' > empty.proto
write_aliases V 0 > huge.proto
timeout 60 "$PROGRAM" --release empty.proto --release old.proto --release renamed.proto --fix-of empty.proto huge.proto > report
cmp old.proto huge.proto
echo 'enum E { reserved 0 to max; }' > retired.proto
write_aliases W 0 | sed 's| //.*||' > huge.proto
timeout 60 "$PROGRAM" --release old.proto --release renamed.proto --release retired.proto --fix-of old.proto huge.proto > report
sed 's| //.*||' renamed.proto | cmp - huge.proto

# 18,000 fields in a file that's left out have shipped with their new type, all but the last.
write_gears() {
  mkdir "$1"
  echo "$2 Gear {}" > "$1/gear.proto"
  awk -v first="$3" -v count="$4" 'BEGIN {
    print "import \"gear.proto\"; message A {"
    for (f = 1; f <= count; f++) print "Gear f" f " = " (first + f) ";"
    print "}"
  }' > "$1/a.proto"
}
write_gears v1 enum 0 18000
write_gears v2 message 20000 17999
cp v2/gear.proto gear.proto
code=0
timeout 20 "$PROGRAM" --release v1 --release v2 gear.proto 2> errors || code=$?
test "$code" = 2
grep -q 'v1/a.proto:18001: .* A.f18000 .* Give the whole folder' errors
