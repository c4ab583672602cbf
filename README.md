# field-numbers

This command gives numbers to the fields in hand-written Protocol Buffers (`.proto`) files, and to
the values of their enums. A car recognizes each field of a message only by its number, and may go
years without an update. So a number that has shipped must never come to mean something else.

You give the command your edited files and every release that has shipped. It numbers the new
fields, restores numbers that were changed by accident, and reserves the numbers of fields that
have gone. It edits your files in place, and prints what it changed.

## A first run
Build the program, and put it on your PATH. Run this from the top of the project:

```sh
stet build
mkdir -p tmp/bin && cp tmp/main tmp/bin/field-numbers
export PATH="$PWD/tmp/bin:$PATH"
```

Now go to an empty folder, and make one shipped release and an edit of it. The edit renames `speed`,
adds `charge` without a number, widens `odometer`, deletes `choke` and mistypes the number of `vin`.

```sh
mkdir -p shipped/2025.1 messages

cat > shipped/2025.1/status.proto <<'END'
syntax = "proto3";

message Status {
  uint32 speed = 1;
  int32 odometer = 16;
  bool choke = 17;
  string vin = 18;
}
END

cat > messages/status.proto <<'END'
syntax = "proto3";

message Status {
  uint32 speed_kmh = 1;  // @renamed-from speed
  uint32 charge;  // @frequent
  int64 odometer = 16;
  string vin = 17;
}
END

field-numbers --archive shipped messages
```

The command prints this report:

```text
messages/status.proto:5: Status.charge = 2: new field
messages/status.proto:6: Status.odometer = 19: a car that knows it as 16 would misread its new type
messages/status.proto:7: Status.vin = 18: restored its shipped number
messages/status.proto:3: Status reserves 16: was odometer
messages/status.proto:3: Status reserves 17: was choke
```

And `messages/status.proto` now reads as follows. A second run prints nothing, and changes nothing.

```proto
syntax = "proto3";

message Status {
  uint32 speed_kmh = 1;  // @renamed-from speed
  uint32 charge = 2;  // @frequent
  int64 odometer = 19;
  string vin = 18;
  reserved 16;  // was odometer
  reserved 17;  // was choke
}
```

## What's proved and what's tested, in short
The program is written in Stet, whose compiler proves claims about code for every input. The proofs
cover the step that chooses the numbers of each edited message and enum. They show that these
rules hold whenever the command doesn't refuse, and the run isn't a fix to an old release:

- A number that has shipped goes only to the same field or value, or to an alias that you wrote. A
  field keeps it only with a type that old cars can read.
- A shipped field or value gets its number back, unless its type or a reservation is in the way.
  That's proved for the plain cases, and only tested for aliases and tangled renames.
- No two fields of a message have the same number, and none has a reserved one. The same goes for an
  enum's values, apart from aliases.
- Every shipped number is still in use or set aside, and the command is never the first to retire a
  required field or an enum's 0.
- A new frequent field gets a short number whenever one is free.

A fix has proved rules of its own. The fields in `extend` blocks have only one.

The steps before and after that are only tested. They include finding and parsing the files, reading
the marks, following renamed messages and packages, working out what a type's name means, and
saving. Each new text is also checked before it's saved, on every run. "What's proved, in full" and
the two sections after it have the fine print.

To check all of this yourself, run `stet prove --thorough` and `stet test --thorough --scripts`.

## Running it
Give the edited files, or folders of them, and say where the releases are:

| Flag | Meaning |
|-|-|
| `--release PATH` | This folder of `.proto` files, or this one file, is a release. Repeat it. |
| `--archive FOLDER` | Each entry of this folder is a release. |
| `--first-release` | Nothing has shipped yet. |
| `--fix-of PATH` | The edited files are a fix to this release, which is one of those given. |

Write a new field without a number, or with `= 0`. The command prints a line for each change, and
exits with 0. If it can't be sure what you mean, it says why, changes nothing and exits with 2. It
doesn't matter how the paths are spelled, or which folder you run it in.

**Give every release, whole.** The command knows only the numbers that the given releases used or
reserved. Outside a fix, a number that any of them reserved is retired for good, and its reservation
is put back if it's lost. Give every file that has changed since the last release too, since a mark
is only seen if its file is. It's safest to give them all.

**Give every file whenever a message, an enum or a package is added, renamed or moved.** That can
change the type of a field in a file that you didn't edit. If the given files would do that to a
shipped file that's left out, the run is refused, and asks for the whole folder. But a deleted file
looks the same as one that's left out, so a run on folders alone counts as complete. It isn't
refused for this, even if you gave only a subfolder.

## Marks
A mark goes in a comment at the end of the line that it's about. It's refused if it seems to
follow a commented-out declaration there, since it may be that one's. "Known limits" has the
exceptions.

- `@frequent` gives a new field a short number, from 1 to 15. Other fields start at 16.
- `@renamed-from OLD` keeps the numbers of a field, a value, a message, an enum or a package. OLD is
  the name that it shipped with. For a type that moved, give its full name, as in `car.body.Door` or
  `.Door`. For a file that had no package, write `""`. The mark can go once it has shipped, unless
  it gave a field or a value an earlier name back.
- `@not-renamed` ends a message's first line, and says that it's another message than the shipped
  one that it looks like. It may stay or go once it has shipped.

## Edits that are refused
A new top-level message is refused until it has `@renamed-from` or `@not-renamed`, if a shipped
message that the edited files lack was top-level with the same name in another package or none, or
had most of its fields, with the same names and numbers. A new nested message with such fields only
gets a warning.

A mark, even a package's, is refused if it would make one type of two messages or enums that one
release declares side by side, unless it has already shipped.

A field in an `extend` block has to be numbered by hand. It's refused if its number is another
extension's, or has shipped as another field or with an incompatible type.

An edit is refused if it would retire a number that any release has as `required`, by a deletion, a
change of type or a rename without a mark, since old cars would reject every such message. To
override that, reserve the number by hand. Deleting a whole message is allowed.

NOTES.md has the finer rules, such as which changes of type are compatible.

## Enums
An enum's values are looked after as fields are, and refused for the same reasons. Say that `Gear`
shipped with `PARK = 0`, `REVERSE = 1`, `DRIVE = 2` and `LOW = 3`, and you edit it to:

```proto
enum Gear {
  PARK = 0;
  DRIVE = 1;
  BACK;  // @renamed-from REVERSE
  SPORT;
}
```

The command turns that into:

```proto
enum Gear {
  PARK = 0;
  DRIVE = 2;
  BACK = 1;  // @renamed-from REVERSE
  SPORT = 4;
  reserved 3;  // was LOW
}
```

- Write a new value without a number, since `= 0` is a real one. So is anything from -2147483648 to
  2147483647. A number that you write stays if it has never shipped, isn't reserved and isn't on an
  earlier new value.
- The other new values get the lowest free numbers from 1 up, in the order written. An enum's first
  value gets 0 if that's free. A value can't be marked `@frequent`.
- Cars take a missing value for 0, so an edit that would retire a shipped 0 is refused. To override
  that, reserve 0 by hand. Deleting a whole enum is allowed.
- To add an alias, set `option allow_alias = true` and write the same number on both values. If the
  other one is only being restored to that number, the new one gets a fresh number.
- Names that have shipped as aliases each keep the number, which is reserved once they've all gone.
  An enum that has two of them without that option is refused.

## A fix to an old release
Say that the edited file of the first run has shipped as 2026.1, and the cars that stay on 2025.1
need another field. Copy that release's file to a folder of its own, and edit it. This edit adds
`recall`, and mistypes the number of `choke`. Then give every release as usual, and say which one is
the fix's *base*:

```sh
cp -r messages shipped/2026.1
mkdir fix

cat > fix/status.proto <<'END'
syntax = "proto3";

message Status {
  uint32 speed = 1;
  int32 odometer = 16;
  bool choke = 30;
  string vin = 18;
  bool recall;
}
END

field-numbers --archive shipped --fix-of shipped/2025.1 fix
```

That gives `choke` its 17 back, and `recall` gets 20, as 2026.1 has used 19. Nothing else changes.

```text
fix/status.proto:6: Status.choke = 17: restored its shipped number
fix/status.proto:8: Status.recall = 20: new field
```

- A field or a value of the base keeps the number that it has there, even if a later release renamed
  it, changed its type, deleted it or reserved its number.
- What only other releases have isn't missing, even if it's required, and their reservations aren't
  copied in. One that the base has is put back if it's lost.
- New fields and values are numbered in the usual way, against every release. One that you take from
  a later release gets the number that it has there, even if a still later one renamed it. NOTES.md
  has the exceptions, such as a number that has been reserved.
- Cars with the fix also read newer releases, so a narrower type is incompatible, unless a release
  has shipped that type on that number. A field from a later release then gets a fresh number, and
  narrowing a field of the base is refused.
- A fix retires nothing, since the main line may still use it. An edit that would retire a number of
  the base is refused. To override that, reserve the number by hand.

Once the fix has shipped, add it to the releases. Copy its new fields to the main line, or the next
run there reserves their numbers. If it renamed a field, the main line's is refused until it has the
new name, or a mark with it.

If a fix has shipped with a reservation for a number that the main line still uses, the field that's
written with it there is refused, unless your file reserves it too or the field has another shipped
number to return to. Take a mistaken reservation out of that release, or remove the field's number
to get a fresh one.

## What's yours to check
**Defaults, oneofs, encodings and other changes of label aren't compared.** An old car assumes its
own `default`, keeps only one of the fields that have left a `oneof`, skips a field whose
`features.message_encoding` changed, and rejects a message without a field that used to be
`required` and is now `optional`.

**The order of an enum's values isn't compared,** and they're never reordered. In proto2 the first
is the default, so a new first value changes what a missing field means. In proto3 the first has to
be 0, and the compiler rejects the file if it isn't.

**An old car may not cope with a value that it doesn't know.** A new value never reads as an old
one, unless you wrote it as an alias. But with a closed enum, as in proto2, an old car sees the
field as missing, so it takes the default, or rejects the message if the field is required. With an
open one, as in proto3, its code gets a number that it has no name for.

**Some renames without a mark go unnoticed.** The message loses its history, so it can reuse the
numbers that it shipped with. There's no refusal or warning if:

- No more than half of its fields are written with the names and numbers that they shipped with, and
  its own name changed, or it is or was nested.
- Its old name is still declared in the edited files, as after a copy.
- Its new name has shipped too. It then gets that name's history.

An enum that's renamed without a mark is just another type, so the fields of that type get fresh
numbers, and its values have no history.

**Types that never shipped together can be joined by a mark,** since that reads just like a rename
that's declared late. If `Gear` was deleted before `Mode` first shipped, and you rename `Mode` to
`Gear`, they're one type. A message then has both histories, and a field of the old `Gear` can keep
its number, though old cars would misread it.

## Known limits
**Numbers**
- Two fixes, or a fix and the main line, can get the same number for different fields if neither has
  shipped. Once one of them has, add it to the releases and run the command on the other again.
- A compressed or emptied file in a release hides its numbers, and so does a release with a name
  such as README-2, which an archive passes over. Those numbers can then be given out again.
- A new `required` field passes, though whatever reads the new definition will reject every message
  from an old car.
- An alias that's renamed to an earlier name of its number can lose the number once that ships.

**Marks**
- On a type that's all on one line, `@renamed-from` has to follow the opening brace, as in
  `message Hatch { /* @renamed-from Door */ bool open = 1; }`.
- Not every slip in a mark is noticed. `@frequently` and `@frequent-ish` are passed over, so the
  field gets a long number.
- Telling a commented-out declaration from words is a guess. `// Pos x; @renamed-from speed` counts
  if the file doesn't name `Pos`, and `// e.g. highway; @frequent` is refused. It's safest to put
  the mark first in its comment.

**Files**
- A linked `.proto` file inside an edited folder can't be saved, and another run doesn't help. The
  link works if you give it as a PATH in place of its folder.
- A run on only some of the files can mistake whose history a type has. If one file is marked as
  moved to another package, and no file of the old package is given, the whole package counts as
  renamed. And a renamed message's old name isn't refused if that message's file is left out.

## What's proved, in full
The proofs start from the parsed files, and end at the numbers and reservations that are chosen.
These limits apply to every rule below:

- The proofs take as given each field's type and marks, which names stand for the same message or
  enum, and which release is a fix's base. They know a field or a value only by its names and marks,
  so they can't tell apart two that have had one name.
- A rule covers only the messages and enums that are in the edited files. It leaves out the fields
  in `extend` blocks, whose one rule is under "An extension".
- A type is *compatible* with a shipped one if that release can read all that the edited field can
  send. In a fix, a field's type also has to have shipped on its number. The other direction isn't
  compared otherwise, so a car may misread a release that had the field with a wider type.
- *Accepted* means that a message's own numbers cause no refusal. The run can still be refused for
  something else, such as a misplaced mark, an unclear type name or a message that seems renamed.

In these rules, a *mark* is a @renamed-from mark.

**The history is complete** (src/history.stet, src/update.stet). A message's numbers are chosen
against every field, required number, reservation and extension range that any given release
declares in it, and nothing else. The same goes for an enum's values, reservations and aliased
numbers. A fix is also compared with its base alone. A release in which a field or a value has a
missing or invalid number is refused.

**The numbers of each edited message follow these rules,** whenever the command doesn't refuse
(src/plan.stet). A fix differs as it says below.

- A shipped number goes only to the same field: each name that the number has shipped with is the
  field's own, or leads to it by declared renames. Its type has to be compatible with each one that
  the number has shipped with.
- A shipped field that's *clear* (see below) gets its number back, whatever is written on it, if its
  type is compatible and the number isn't reserved or in an extension range. For a field without a
  mark, that's proved only if no marked field has or had a name that the number has shipped with.
- A release's reservation alone never gives a field a fresh number. That's proved if the field is
  written with a number that has shipped only as that field, with a compatible type.
- No two fields of a message have the same number, and none has a reserved one.
- Every number that has shipped, or that a release reserved, is in use, reserved or in an extension
  range that a release had there too. One that a release reserved is never in use.
- A number that any release has as required is in use, unless your file or a release had already
  reserved it, or your file has it in an extension range that a release had there too.
- A new number is from 1 to 536,870,911, isn't from 19,000 to 19,999, and is outside every extension
  range, in the file or a release.
- A new frequent field gets a long number only if no short one is left. A new ordinary field gets a
  short one only if you wrote it there, or no long one is left.
- One integer type is compatible with another just when it's encoded the same way and all its values
  fit (src/types.stet).

**A valid edit of a message is accepted** (src/plan.stet). That's proved outside a fix, if all of
these hold:

- Every field is clear, no two have the same name or mark, and none of the marks has shipped before.
- There are at least as many free numbers as fields.
- No extension range has grown over a shipped or reserved number.
- No field is written with a number that only a release's reservation keeps from it, unless the
  rules above give it another one back.
- Each required number is reserved, or goes back to its field by the rules above.

A field is *clear* if both of these hold:

- It has no @renamed-from mark. Or it has one mark and a name that has never shipped, and its old
  name has shipped with a number that isn't reserved or in an extension range.
- Its name, or the old one if it has a mark, has shipped with at most one number that no release
  has reserved. Any other name of that number was renamed straight to this one, and never back.

**The numbers of each edited enum follow these rules,** whenever the command doesn't refuse
(src/values.stet). A number *has aliases* if one release gives it to several of the enum's values.

- A shipped number goes only to a value that has shipped with it, under its name or one in its
  marks. If the number has no aliases, each name that it has shipped with is that value's own, or
  leads to it by declared renames. With `allow_alias`, another value may share the number, if you
  write it on both.
- A shipped value gets its number back, whatever is written on it, if the name and the number have
  only ever shipped with each other, and neither your file nor a release reserves the number. It may
  have a new name and one mark. Without a mark, no marked value may have or have had its name.
- A release's reservation alone never gives a value a fresh number. That's proved if the value is
  written with a number that has shipped only as that value, without aliases.
- Two values have the same number only with `allow_alias`, and only if each has shipped with that
  number or is written with it. None has a number that your file or a release reserves, and a new
  number fits in an int32.
- Every number that has shipped, or that a release reserved, is in use or reserved.
- A shipped 0 is in use, unless your file or a release had already reserved it.

**A fix has rules of its own** (src/plan.stet, src/values.stet). The rules above on getting a number
back, on required fields and on 0 are proved only outside a fix. These take their place. All but the
first are about a run that isn't refused.

- A message that's just as the base has it is accepted and left unchanged, whatever the other
  releases have. It has to be valid by itself: no two of its fields share a number, and none has one
  that's *set aside*, which means reserved or in an extension range.
- A field or a value without a mark gets the number that its name has in the base, whatever is
  written on it. That's proved if its type is compatible with the one there, neither your file nor
  the base sets the number aside, and no new mark renames another from it. For one with marks,
  both they and its number also have to be written just as in the base.
- A field has a shipped number only with a type that has shipped on that number.
- A fix gets no reservation that its base lacks. Every number that the base uses is in use, unless
  you set it aside by hand, and every one that the base reserves is still set aside.

The other rules on numbers hold in a fix too, with four exceptions:

- Only the numbers that the base uses or reserves have to be in use or set aside.
- A field or a value may keep its number in the base, whatever other releases have used or reserved
  it for. It has to have that number there, with a compatible type, under its name, one in its marks
  or one that releases have renamed to its name on that number.
- An alias of such a value may share its number.
- A field or a value may have a number that it has shipped with and has since been renamed on.
  Declared renames have to connect it with each name that the number has shipped with.

**An extension** passes its check against the fields that have shipped with its number just when it
has their name, or declared renames lead to it, and its type is compatible (src/extensions.stet).
Finding those fields and extensions with the same number is only tested, as is refusing a narrower
type in a fix.

**A file that needs no new number or reservation** stays exactly as it is (src/rewrite.stet).

**The report** of a run that succeeds isn't printed until the last file is saved (src/main.stet).

## What's checked on every run
Before anything is saved, each new text is parsed again. It has to have exactly the numbers and
reservations that were chosen, and otherwise the same tokens and comments as before, in the same
order. The spaces between them aren't compared.

## What's only tested
No proof covers the jobs below, so tests do.

- Renames and moves of messages, enums and packages, resolving type names, and the compatibility of
  types that aren't plain integers. src/project.tests tries them against a model, over several
  releases, and src/imports.tests does so for imports.
- That the spelling and order of the paths change no number (src/spellings.tests, test/folders.sh),
  and refusing a change of type in a file that's left out (src/changed_types.tests).
- Refusing a message that seems renamed (src/lookalikes.tests), and a mark that would join two types
  that shipped side by side (src/merges.tests). Both are tried against models.
- Which number a field that isn't clear keeps, and whether it's refused, as after a chain of renames
  or with a mark that has already shipped. src/team.tests, src/leftovers.tests and src/reuse.tests
  try that against models.
- That a valid edit of an enum is accepted, which free number a new value gets, which names are
  aliases, and that an alias or a value whose rename has shipped keeps its number.
  src/enum_team.tests tries those against a model, and src/parity.tests checks that values without
  aliases get the same reports and refusals as fields.
- In a fix: that a whole release's files pass, with their enums, that a valid edit is accepted, and
  which number a field or a value gets if it's renamed, has to leave its number, comes from another
  release, or has a shipped mark and has lost its number. src/fixes.tests, src/fix_renames.tests and
  src/fix_command.tests have the cases. The models above also fix their old releases, and check that
  a fix of the latest one gets the main line's numbers. src/backports.tests tries fields and values
  under their names from other releases.
- That each message's or enum's numbers are written to it, that every other byte of a changed file
  stays as it was, and that a second run changes nothing. src/layout.tests generates files of many
  layouts for that.
- Finding and parsing files, marks and labels, telling a commented-out declaration from ordinary
  words, the other refusals, the report, and that a crash never leaves a file half written.
