#!/bin/sh
# Runs the built program on real files: README.md's examples, a linked file with CR LF, and a linked
# folder.
set -e

mkdir -p messages shipped/2025.1
cat > shipped/2025.1/status.proto <<'END'
syntax = "proto3";

message Status {
  uint32 speed = 1;
  int32 odometer = 16;
  bool choke = 17;
  string vin = 18;
}
END
cat > messages/status.proto <<'END'
syntax = "proto3";

message Status {
  uint32 speed_kmh = 1;  // @renamed-from speed
  uint32 charge;  // @frequent
  int64 odometer = 16;
  string vin = 17;
}
END

"$PROGRAM" --archive shipped messages > report
diff report - <<'END'
messages/status.proto:5: Status.charge = 2: new field
messages/status.proto:6: Status.odometer = 19: a car that knows it as 16 would misread its new type
messages/status.proto:7: Status.vin = 18: restored its shipped number
messages/status.proto:3: Status reserves 16: was odometer
messages/status.proto:3: Status reserves 17: was choke
END
diff messages/status.proto - <<'END'
syntax = "proto3";

message Status {
  uint32 speed_kmh = 1;  // @renamed-from speed
  uint32 charge = 2;  // @frequent
  int64 odometer = 19;
  string vin = 18;
  reserved 16;  // was odometer
  reserved 17;  // was choke
}
END
"$PROGRAM" --archive shipped messages > report
test ! -s report

cat > shipped/2025.1/gear.proto <<'END'
enum Gear {
  PARK = 0;
  REVERSE = 1;
  DRIVE = 2;
  LOW = 3;
}
END
cat > messages/gear.proto <<'END'
enum Gear {
  PARK = 0;
  DRIVE = 1;
  BACK;  // @renamed-from REVERSE
  SPORT;
}
END
"$PROGRAM" --archive shipped messages > report
diff messages/gear.proto - <<'END'
enum Gear {
  PARK = 0;
  DRIVE = 2;
  BACK = 1;  // @renamed-from REVERSE
  SPORT = 4;
  reserved 3;  // was LOW
}
END
"$PROGRAM" --archive shipped messages > report
test ! -s report

printf 'message Status {\r\n\tbool on; // caf\351\r\n}\r\n' > real.proto
printf 'message Status { bool off = 16; }' > old.proto
chmod 640 real.proto
ln -s real.proto link.proto
"$PROGRAM" --release old.proto link.proto > report
printf 'message Status {\r\n\tbool on = 17; // caf\351\r\n\treserved 16;  // was off\r\n}\r\n' | cmp - real.proto
test -L link.proto
test -n "$(find real.proto -perm 640)"

# A shipped number may be behind a link to a folder, so that's never passed over.
mkdir shipped/2025.1/body
ln -s body shipped/2025.1/doors
code=0
"$PROGRAM" --archive shipped messages 2> errors || code=$?
test "$code" = 2
grep -q 'doors.* is a link to a folder' errors

# Nor is a link whose target has gone, or a linked folder among the edited files.
rmdir shipped/2025.1/body
code=0
"$PROGRAM" --archive shipped messages 2> errors || code=$?
test "$code" = 2
grep -q 'doors.* is a broken link' errors

rm shipped/2025.1/doors
mkdir common
echo 'message Door { bool open; }' > common/door.proto
ln -s ../common messages/common
"$PROGRAM" --archive shipped messages 2> errors
grep -q 'warning: .*messages/common' errors

# Every file is numbered, even if nobody reads the report to its end.
mkdir many
for m in 1 2 3; do
  awk -v m="$m" 'BEGIN { print "message M" m " {"; for (f = 0; f < 5000; f++) print "bool f" f ";"; print "}" }' > "many/$m.proto"
done
"$PROGRAM" --first-release many | head -n 1 > report
test -z "$(grep -L = many/*)"

# README.md's fix, whose release is named through a link and by its full path.
rm -r shipped
mkdir -p fix shipped/2025.1 shipped/2026.1
cat > shipped/2025.1/status.proto <<'END'
syntax = "proto3";

message Status {
  uint32 speed = 1;
  int32 odometer = 16;
  bool choke = 17;
  string vin = 18;
}
END
cp messages/status.proto shipped/2026.1
sed 's/choke = 17/choke = 30/; s/^}/  bool recall;\n}/' shipped/2025.1/status.proto > fix/status.proto
ln -s shipped/2025.1 old
"$PROGRAM" --archive shipped --fix-of old fix > report
diff report - <<'END'
fix/status.proto:6: Status.choke = 17: restored its shipped number
fix/status.proto:8: Status.recall = 20: new field
END
sed 's/^}/  bool recall = 20;\n}/' shipped/2025.1/status.proto | diff - fix/status.proto
"$PROGRAM" --archive shipped --fix-of "$PWD/shipped/2025.1" fix > report
test ! -s report
