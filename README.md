# field-numbers

Numbers the fields of hand-written Protocol Buffers (`.proto`) files, so that cars on old software
never misread a newer message. It compares your edited files with every shipped release, and edits
them in place: it numbers new fields, restores changed numbers and reserves retired ones.

## Running it
`stet build` writes the program to `tmp/main`. Copy it to your PATH as `field-numbers`.

    field-numbers --archive shipped messages

Give the edited files, or folders of them, and say where the releases are:

| Flag | Meaning |
|-|-|
| `--release PATH` | A shipped release: a folder of `.proto` files, or one file. Repeat it. |
| `--archive FOLDER` | A folder in which each entry is a release. |
| `--first-release` | Nothing has shipped yet. |

**Give every release, whole.** A number is only safe if a release that you give used or reserved it.

It prints a line for each change, and exits with 0. If it can't be sure what you mean, it says why,
changes nothing and exits with 2.

Say that `shipped/2025.1/status.proto` has:

```proto
syntax = "proto3";

message Status {
  uint32 speed = 1;
  int32 odometer = 16;
  bool choke = 17;
  string vin = 18;
}
```

You edit `messages/status.proto`, and write a new field without a number (or with `= 0`):

```proto
syntax = "proto3";

message Status {
  uint32 speed_kmh = 1;  // @renamed-from speed
  uint32 charge;  // @frequent
  int64 odometer = 16;
  string vin = 17;
}
```

The command above turns that into:

```proto
syntax = "proto3";

message Status {
  uint32 speed_kmh = 1;  // @renamed-from speed
  uint32 charge = 2;  // @frequent
  int64 odometer = 19;
  string vin = 18;
  reserved 16;  // was odometer
  reserved 17;  // was choke
}
```

## Marks
A mark goes in a comment at the end of the line that it's about.

- `@frequent` gives a new field a short number, from 1 to 15. Other fields start at 16.
- `@renamed-from OLD` keeps the numbers of a field, a message, an enum or a package. OLD is the name
  that it shipped with. For a type that moved, give its full name, as in `car.body.Door` or `.Door`.
  For a file that had no package, write `""`. The mark can go once it has shipped.

NOTES.md has the finer rules, such as which changes of type are compatible.

## What's proved
These hold for the numbers chosen for any message, given what its releases say, whenever the command
doesn't refuse (src/plan.stet):

- A shipped number goes only to a field with the same name as all that have had it, or one that
  declared renames lead to, and only if its type is compatible with all of theirs.
- A shipped field gets its number back, whatever is written on it, also across a newly declared
  rename. That's proved where the type is compatible, the number isn't reserved, and it has only
  ever shipped with one name, and that name with no other number. The field has either that name,
  which no mark involves, or a name that has never shipped and just one @renamed-from mark.
- No two fields of a message have the same number, and none has a reserved one.
- Every number that has shipped, or that a release reserved, is in use, reserved or in an extension
  range. One that a release reserved is never in use.
- A new frequent field gets a long number only if no short one is left.
- One integer type is compatible with another just when it's encoded the same way and all its values
  fit (src/types.stet).

**Checked on every run:** before anything is saved, each new text is parsed again, and has to have
exactly the numbers and reservations that were chosen.

**Only tested:** reading files and marks, gathering each message's history from the releases,
resolving type names, renames of types and packages, compatibility of other types, keeping numbers
through longer chains of renames, and when it refuses. So is that the rest of a file stays as it
was, that a second run changes nothing, and that a crash never leaves a file half written. A model
of a team that edits and ships (src/team.tests) tries the rules from end to end.
