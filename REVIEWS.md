# Reviews

## 2027-01-07, of 494f1ce
**Tried,** all through the built program, and mostly on `--fix-of`:

- 6,000 random histories of one message or enum, with careless edits, aliases and fixes of fixes. A
  second run changed nothing, the order of the releases didn't matter, and without `--fix-of` every
  answer was that of the program before the ticket.
- 2,400 random histories of three files, with types and packages renamed and moved. No number was
  lost or reused, and each release passed as its own fix, whole or a file at a time.
- 12,000 damaged copies of a file, without a panic. Comments that resemble marks.
- Spellings of the base's path, links, pipes, files cut short, a release inside the edited folder,
  and three runs at once.
- 40 releases of 1,500 files, 2,000 releases, and an enum of 20,000 values and as many reservations.
  None took over about 2 seconds.

Below, `s/1` and `s/2` are releases, oldest first, and `m` has the edited files. The main line is
`--archive s m`, and a fix is `--archive s --fix-of s/1 m`.

### Bugs, worst first
**1. A fix's new field gets a number on which a newer release sends a wider type.** As a fix:

    s/1/a.proto   message S { int32 a = 1; }
    s/2/a.proto   message S { int32 a = 1; int64 odo = 16; }
    m/a.proto     message S { int32 a = 1; int32 odo; }

- Right: a fresh number, 17, or a refusal. A car with the fix would cut release 2's `odo` to 32
  bits, and SPEC.md says that cars on old software never misread a newer message. NOTES.md does give
  such a field the later number, but it trusts only *old* cars to send what fits a narrower type.
- Seen: `S.odo = 16: restored its shipped number`, exit 0. Once that fix is among the releases, the
  main line's untouched `int64 odo = 16` is moved to 17, and 16 is reserved.
- The same happens if release 1 has `int32 odo = 16`, release 2 has `int64 odo = 19; reserved 16;`,
  and the fix asks for a fresh number with `int32 odo; reserved 16;`. It gets 19.

**2. The mark of a commented-out field gives its shipped number to another field.** On the main
line, with `message S { uint32 speed = 1; }` shipped:

    message S {
      uint32 heat; /* uint32 speed_kmh = 1; // @renamed-from speed */
    }

- Right: `heat = 16` and `reserved 1`, as when the comment has its own line, or a refusal. NOTES.md
  says that the mark of a declaration that's commented out doesn't count.
- Seen: `S.heat = 1: restored its shipped number`, exit 0, so old cars read the heat as the speed.
  A `//` comment does the same, and a commented-out `@frequent` takes a short number.

**3. A release's own files are refused as a fix if two forwarding files are alike.** As a fix, with
these files in both `s/1` and `m`:

    common.proto   package car; message Pos { int32 x = 1; }
    door.proto     import public "common.proto";
    window.proto   import public "common.proto";
    seat.proto     package car.body; message Pos { int32 tilt = 1; }
    status.proto   package car.body; import "window.proto"; message Status { Pos pos = 1; }

- Right: exit 0 and no change, by the ticket and rule 16. The same files pass on the main line, and
  as a fix if a comment makes door.proto differ.
- Seen: exit 2, with `Pos could be .car.body.Pos or .car.Pos. Write the one that you mean, or give
  the imported window.proto too`, though that file was given.

**4. A `@frequent` that runs into other text can be passed over.** On the main line, with
`message S { int32 a = 1; }` shipped, add `int32 b; // @frequent--sent often`.

- Right: a refusal, as for `@frequent10Hz`. NOTES.md says that a mark is refused if it runs into
  other text.
- Seen: `S.b = 16: new field`, exit 0, so the field ships with a long number for good. The same goes
  for `@frequent-ish` and `@frequently`.

### Gaps for the owner to decide
Each was tried. Unless it says otherwise, the run exits with 0 and gives no warning.

- **Two fixes that are numbered before either ships get the same number** for different fields, as
  do a fix and the main line. Only another run, after the first has shipped, parts them. Once both
  have shipped, each still passes as a fix. README.md doesn't warn of this.
- **A fix may narrow a field of its base,** as from `int64 odo = 16` to `int32`, while the main line
  still sends the wider type. What follows is as in bug 1.
- **An extension's number isn't kept,** even in a fix. It can change from 100 to 101, or be deleted,
  or be written `= 0`. It can take a number that a later release reserved. Two with one name and
  type, declared in different messages, can swap numbers.
- **An enum that moves package without a mark loses its history,** where a message is refused. So
  `D = 1` passes, though 1 shipped as `R`. The same goes for a rename.
- **So does a message that's renamed without a mark,** if its numbers are removed too. Its new field
  took 16, which had shipped as another. If the numbers come out as before, the *second* run is
  refused.
- **A fix can take a number that a later release uses,** if that release renamed the message or its
  package without a mark.
- **Types that never shipped together can be joined by a mark,** and a field of the old one keeps
  its number. A copied message with a mark takes the original's history if that file isn't given.
- **Labels, defaults and oneofs aren't compared.** `required` to `optional`, a changed default,
  fields that leave a oneof, and a new first value in a proto2 enum all pass.
- **A fix may delete a whole message,** even one with required fields.
- **An emptied file in a release, or a release named README-2, hides its numbers,** which are then
  given out again.
- **`// not @frequent` marks the field as frequent.**
- **In a fix, a field with a shipped mark doesn't always get its number back.** If it's written with
  the number of the field that now has its old name, the run is refused. In one tangled history an
  alias took its number from a later release instead.
- **A fix can't edit a file that its base has two copies of,** if both are given. Even with the same
  edit in both, it's refused as defined twice.
- **A base that uses a number that it also reserves is renumbered** as its own fix. The report says
  so. This is part of the open question in NOTES.md.

## 2027-01-07, of 9fee517
A second look at the same code. **Tried,** all through the built program, and mostly on the main
line:

- 5,000 random histories of one message or enum, and 4,000 of three files with renames and moves.
  Each accepted edit was shipped and run again, with its marks and without. In the second set, a run
  on just the changed files was compared with a run on all of them. No panic.
- Spellings of the edited paths. Editions, options, services, keywords as names, and CRLF.
- File modes, hard and symbolic links, names that aren't UTF-8, a save that fails, a run that's
  killed, and a file that's edited during a run. Nothing was lost.
- 18,000 fields or extensions in a message, 3,000 levels of nesting, 5,000 pairs of aliases, and 500
  packages renamed in each of 29 releases. None took over about 2 seconds. But 39 releases in which
  750 files import one that forwards 750 others took 6 seconds and 2.8 GB.

`s/1`, `s/2` and so on are releases, and `m` has the edited files. A *full run* is `--archive s m`.
Bugs 1, 3 and 4 give only the changed files, which README.md and NOTES.md allow.

### Bugs, worst first
**1. A field in an unchanged file keeps its number when a changed file gives it another type.** Run
`--archive s m/gear.proto`:

    s/1/gear.proto          enum Gear { PARK = 0; }
    m/gear.proto            message Gear { int32 ratio = 1; }
    status.proto, in both   import "gear.proto"; message Status { Gear gear = 1; }

- Right: a refusal that asks for status.proto, which the release shows to use `Gear`. By SPEC.md,
  `gear` needs a fresh number, and a full run gives it 16 and reserves 1.
- Seen: exit 0 and no output, so a message ships on the number where old cars read an enum. The same
  happens in a fix, which a full run refuses.
- It also happens if the changed file adds an enum `car.body.Pos`, which hides the `car.Pos` that an
  unchanged file's field had. Old cars then read one enum's values as the other's.

**2. A field's number depends on how the edited paths are spelled.** With these in both `s/1` and
`m`, go into `m` and run `--archive ../s ./types.proto body`:

    types.proto         package car; message Pos { int32 x = 1; }
    body/types.proto    package car.body; message Pos { int32 tilt = 1; }
    body/status.proto   package car.body; import "types.proto"; message Status { Pos pos = 1; }

- Right: no change, as without the `./`. Nothing was edited, and by rule 2 `pos` keeps its number.
- Seen: `car.body.Status.pos = 16: a car that knows it as 1 would misread its new type`, and 1 is
  reserved, with exit 0. The same goes for `../types.proto *.proto` from `m/body`. As a fix,
  `./m/types.proto m/body` is refused, against rule 16.
- It also hides a real change. If the release imported `body/types.proto`, a full run gives `pos` a
  fresh number. With `./types.proto body`, it keeps 1 in silence, and old cars read `x` as `tilt`.

**3. Moving one file to another package renames the whole package, if the rest isn't given.** Run
`--archive s m/door.proto m/lock.proto`:

    horn.proto, in both   package car; enum Mode { OFF = 0; LOUD = 1; }
    s/1/door.proto        package car; message Door { bool open = 1; }
    m/door.proto          package body;  // @renamed-from car
                          message Door { bool open = 1; }
    m/lock.proto          package body; enum Mode { OFF = 0; CHILD = 1; }

- Right: no change, as in a full run, or a refusal that asks for horn.proto. NOTES.md says that the
  mark moves only its own file if the old package is still there.
- Seen: `body.Mode.CHILD = 2: new value, and 1 has shipped as LOUD`, and `body.Mode` reserves 1,
  with exit 0. A mark that has shipped and been left in the file can do the same.
- If the unmarked lock.proto really did move from `car`, with an enum `Lock` that `Door.lock = 1`
  uses, the run passes with no change. Once that ships, a full run moves the untouched `Door.lock`
  to 16 and reserves 1.

**4. A renamed message's old name can be used again, and then every full run is refused.** Run
`--archive s m/door.proto`:

    s/1/hatch.proto             message Door { int32 x = 1; }
    hatch.proto, in s/2 and m   message Hatch {  // @renamed-from Door
                                  int32 x = 1; }
    m/door.proto                message Door { string y; }

- Right: a refusal, as in a full run. NOTES.md says that the old name can't be used again while the
  renamed message exists. It warns of a copy with a mark, but the new `Door` is neither.
- Seen: `Door.y = 16: new field` and `Door reserves 1: was x`, exit 0. Once that ships, a full run
  is refused with `Hatch and Door are two names of one type`, even if the mark is taken out of `m`.
  A run on hatch.proto alone is refused too, since a release has now reserved `x`'s number.

**5. An alias that's renamed to an earlier name of its number loses the number once that ships.**
Each release has `enum S { option allow_alias = true; Z = 0; … }`, with these values:

    s/1   A = 1;
    s/2   B = 1;  // @renamed-from A
    s/3   B = 1; C = 1;
    s/4   A = 1;  // @renamed-from C
    m     A = 5;  // @renamed-from C

- Right: `A = 1`, restored, by rule 13. That's the answer before `s/4` ships, and also if `C` was a
  rename of `B` and not an alias.
- Seen: `A` stays 5, and the only line is `S reserves 1: was A, B, C`, with exit 0.
- If `m` is just as `s/4`, which the command had accepted, it's refused with `A had 1 until it was
  renamed to B`. So is `A = 1;` without the mark.

**6. A type that's on one line can't be marked at the end of that line.** With
`message S { int32 a = 1; }` shipped, write `message T { int32 a = 1; } // @renamed-from .S`.

- Right: exit 0. README.md says that a mark goes at the end of the line that it's about, and
  `@not-renamed` works there. At the least, the refusal should say where the mark can go.
- Seen: exit 2, with `@renamed-from has to be at the end of the line that has the new name`, which
  is where it is. The same goes for an enum.

### Gaps for the owner to decide
Each was tried. Unless it says otherwise, the run exits with 0 and gives no warning.

- **A type that no release declares is taken for any new type of that name.** `Pos pos = 1` shipped
  with `Pos` imported from a vendor's file that isn't archived. It keeps 1 when the import is
  replaced by the team's own `enum Pos`.
- **A new `required` field passes,** though whatever reads the new definition will reject every
  message from an old car.
- **A release's `reserved "a";` doesn't retire the field,** so a new `a` of the same type gets the
  old one's number.
- **Inside a release, a compressed file such as t.proto.gz is passed over,** so its numbers are
  unknown. In the archive's own folder it would be refused.
- **Some slips in a mark are passed over:** `@ frequent`, `renamed_from a` and `@renmaed_from a`.
- **The main line refuses exact copies of a file** as defined twice, though a release may hold them.
  So does giving one file twice, as in `m m/a.proto`.
- **A linked .proto file that stays inside the edited folder is read, but can't be saved.** The run
  exits with 2 after saving the files before it, and another run doesn't finish the job. The link
  works if it's given as a PATH.
