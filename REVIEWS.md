# Reviews

## 2027-01-07, of 494f1ce
**Tried,** all through the built program, and mostly on `--fix-of`:

- 6,000 random histories of one message or enum, with careless edits, aliases and fixes of fixes. A
  second run changed nothing, the order of the releases didn't matter, and without `--fix-of` every
  answer was that of the program before the ticket.
- 2,400 random histories of three files, with types and packages renamed and moved. No number was
  lost or reused, and each release passed as its own fix, whole or a file at a time.
- 12,000 damaged copies of a file, without a panic. Comments that resemble marks.
- Spellings of the base's path, links, pipes, files cut short, a release inside the edited folder,
  and three runs at once.
- 40 releases of 1,500 files, 2,000 releases, and an enum of 20,000 values and as many reservations.
  None took over about 2 seconds.

Below, `s/1` and `s/2` are releases, oldest first, and `m` has the edited files. The main line is
`--archive s m`, and a fix is `--archive s --fix-of s/1 m`.

### Bugs, worst first
**1. A fix's new field gets a number on which a newer release sends a wider type.** As a fix:

    s/1/a.proto   message S { int32 a = 1; }
    s/2/a.proto   message S { int32 a = 1; int64 odo = 16; }
    m/a.proto     message S { int32 a = 1; int32 odo; }

- Right: a fresh number, 17, or a refusal. A car with the fix would cut release 2's `odo` to 32
  bits, and SPEC.md says that cars on old software never misread a newer message. NOTES.md does give
  such a field the later number, but it trusts only *old* cars to send what fits a narrower type.
- Seen: `S.odo = 16: restored its shipped number`, exit 0. Once that fix is among the releases, the
  main line's untouched `int64 odo = 16` is moved to 17, and 16 is reserved.
- The same happens if release 1 has `int32 odo = 16`, release 2 has `int64 odo = 19; reserved 16;`,
  and the fix asks for a fresh number with `int32 odo; reserved 16;`. It gets 19.

**2. The mark of a commented-out field gives its shipped number to another field.** On the main
line, with `message S { uint32 speed = 1; }` shipped:

    message S {
      uint32 heat; /* uint32 speed_kmh = 1; // @renamed-from speed */
    }

- Right: `heat = 16` and `reserved 1`, as when the comment has its own line, or a refusal. NOTES.md
  says that the mark of a declaration that's commented out doesn't count.
- Seen: `S.heat = 1: restored its shipped number`, exit 0, so old cars read the heat as the speed.
  A `//` comment does the same, and a commented-out `@frequent` takes a short number.

**3. A release's own files are refused as a fix if two forwarding files are alike.** As a fix, with
these files in both `s/1` and `m`:

    common.proto   package car; message Pos { int32 x = 1; }
    door.proto     import public "common.proto";
    window.proto   import public "common.proto";
    seat.proto     package car.body; message Pos { int32 tilt = 1; }
    status.proto   package car.body; import "window.proto"; message Status { Pos pos = 1; }

- Right: exit 0 and no change, by the ticket and rule 16. The same files pass on the main line, and
  as a fix if a comment makes door.proto differ.
- Seen: exit 2, with `Pos could be .car.body.Pos or .car.Pos. Write the one that you mean, or give
  the imported window.proto too`, though that file was given.

**4. A `@frequent` that runs into other text can be passed over.** On the main line, with
`message S { int32 a = 1; }` shipped, add `int32 b; // @frequent--sent often`.

- Right: a refusal, as for `@frequent10Hz`. NOTES.md says that a mark is refused if it runs into
  other text.
- Seen: `S.b = 16: new field`, exit 0, so the field ships with a long number for good. The same goes
  for `@frequent-ish` and `@frequently`.

### Gaps for the owner to decide
Each was tried. Unless it says otherwise, the run exits with 0 and gives no warning.

- **Two fixes that are numbered before either ships get the same number** for different fields, as
  do a fix and the main line. Only another run, after the first has shipped, parts them. Once both
  have shipped, each still passes as a fix. README.md doesn't warn of this.
- **A fix may narrow a field of its base,** as from `int64 odo = 16` to `int32`, while the main line
  still sends the wider type. What follows is as in bug 1.
- **An extension's number isn't kept,** even in a fix. It can change from 100 to 101, or be deleted,
  or be written `= 0`. It can take a number that a later release reserved. Two with one name and
  type, declared in different messages, can swap numbers.
- **An enum that moves package without a mark loses its history,** where a message is refused. So
  `D = 1` passes, though 1 shipped as `R`. The same goes for a rename.
- **So does a message that's renamed without a mark,** if its numbers are removed too. Its new field
  took 16, which had shipped as another. If the numbers come out as before, the *second* run is
  refused.
- **A fix can take a number that a later release uses,** if that release renamed the message or its
  package without a mark.
- **Types that never shipped together can be joined by a mark,** and a field of the old one keeps
  its number. A copied message with a mark takes the original's history if that file isn't given.
- **Labels, defaults and oneofs aren't compared.** `required` to `optional`, a changed default,
  fields that leave a oneof, and a new first value in a proto2 enum all pass.
- **A fix may delete a whole message,** even one with required fields.
- **An emptied file in a release, or a release named README-2, hides its numbers,** which are then
  given out again.
- **`// not @frequent` marks the field as frequent.**
- **In a fix, a field with a shipped mark doesn't always get its number back.** If it's written with
  the number of the field that now has its old name, the run is refused. In one tangled history an
  alias took its number from a later release instead.
- **A fix can't edit a file that its base has two copies of,** if both are given. Even with the same
  edit in both, it's refused as defined twice.
- **A base that uses a number that it also reserves is renumbered** as its own fix. The report says
  so. This is part of the open question in NOTES.md.
