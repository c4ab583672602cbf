# Notes
What these notes say of a message and its fields also holds for an enum and its values, unless it's
about types, labels, short numbers or extensions. A *fix* is a run with `--fix-of`, and its *base*
is the release that it names. A number has *shipped* if the command reads it in a given release.

## Rules that must always hold
Rules 2, 4 and 6 leave out extensions. "Known limits" in README.md has the cases in which the
program falls short of rules 2 and 12.

1. A number that has ever shipped is never given to a different field, unless I wrote it as an alias
   in an enum.
2. A shipped field keeps its number, even if it was renamed by declaration or the number was changed
   by accident. One that's written with that number never gets a fresh one just because a release
   reserved it. In a fix, a field of the base keeps the number that it has there, even if another
   release renamed it, changed its type, deleted it or reserved that number.
3. A field whose type changed incompatibly gets a number that has never shipped. A fix compares a
   field of the base with its type there, and never has a field on a shipped number with a type that
   hasn't shipped on it. This rule comes before rule 2.
4. Every shipped number that's no longer in use is reserved, and no field has a reserved number. A
   fix never gets a reservation for a number that only other releases have used or reserved.
5. No two fields of a message have the same number, except in an enum that has
   `option allow_alias = true`.
6. A new frequent field gets a short number whenever one is free.
7. Nothing in my files changes but numbers and reservations, and a second run changes nothing.
8. A top-level message that seems renamed is never numbered as new unless I say so. This rule leaves
   out enums.
9. No new mark makes one type of two messages or enums that one release declares side by side.
10. The command is never the first to retire a required field's number or an enum's 0. A fix retires
    no number that its base uses, unless I reserve it by hand.
11. As a fix, a release's own files pass unchanged, whatever other releases did with its fields.
    That gives way if the release breaks rule 4 or 5 by itself, or if a shipped mark has joined two
    of its types. Take such a mark out of the archived release.
12. A commented-out declaration's mark never decides a field's number.
13. The same files get the same numbers, however their paths are spelled.

## Other rules
**Numbers**
- A nested message has numbers of its own, so it may use one that its parent uses.
- A number on a field that hasn't shipped stays if it's free, even a short one on an ordinary field.
  A frequent field with a long one moves to a short one, until it ships.
- Reservations are never removed. To give a field a fresh number, reserve its present one.
- A field that's written with a number that a release reserved isn't refused for it if it couldn't
  have kept it anyway, since its type has changed or the number has shipped as another field too. An
  extension range in my file counts as reserving the number. A mark that leads only to that number
  is refused first.
- A field that's deleted and added again with the same name and a compatible type is the same field,
  unless its number was reserved in between.
- A deleted message needs no reservation. If its name comes back, so does its history. But a message
  and an enum have separate histories, even if one has taken the other's name.
- If a field could keep either of two shipped numbers, the one that's written decides. If neither is
  written, that's refused. One that's reserved, or written on another field that has shipped with
  it, doesn't count. If only a change of type makes a field fit a number that was renamed away from
  its name, that's refused too.
- An extension range can't grow over a number that has shipped or been reserved.
- An extension is known by the message that it extends and its own name, wherever it's declared. It
  can be marked @renamed-from. A custom option is an extension too. Its number isn't chosen,
  restored or reserved, so it can move to an unused one in silence.

**Enums only**
- In an enum's `reserved` statement, `max` is 2147483647.
- A value that can't keep its shipped number is numbered as a new one, so it may be written as an
  alias. A shipped value that's written as an alias of another is restored.
- A release's names are aliases even if it lacks `allow_alias`. They're aliases only for the number
  that they shared, and an alias's new name is one too.
- An alias can be renamed by itself, but two values can't both be renamed from it. To give one alias
  a number of its own, rename it without a mark.
- A renamed alias's old name is still an alias if a release declares it beside the new name, or a
  later one. Otherwise it's a new value, as for a field, while the renamed value is in my file or
  once the old name has shipped with another number. If it comes back after the renamed value was
  deleted, it gets the number back, as any deleted alias does. If the renamed value then comes back
  too, that takes the number, and the old name keeps it only if both are written with it.

**Types**
- The compatible changes are `int64` to `int32` or `uint32`, `uint64` to `uint32`, `sint64` to
  `sint32` and `bytes` to `string`. A change to or from `repeated` or `map` isn't one, and nor is a
  change to another message or enum, however alike. That's stricter than the Protocol Buffers guide,
  but trusts that what old cars *send* fits a narrower type.
- A type's name means the innermost type that its file declares or imports. An import means the file
  whose path, or else whose package and name, ends most like it, and of several the one nearest the
  top. A name that could be two types is refused if its file imports a shipped file that's left out,
  even in a run on folders alone.
- For an import, a path begins at the top of its release. The edited files' top is the deepest
  folder that has them all, or a higher one if the releases have them in such a subfolder. A link
  that's given as a PATH counts as the place that it leads to, unless a given folder has it as a
  subfolder.
- A type that no file declares is taken for an imported one, and compared by its spelling. So a typo
  such as `unit32` gives its field a fresh number and reserves the old one. Once it's mended, each
  run points that out, until the reservation is removed or ships.
- A field counts as required if it has that label, or `features.field_presence = LEGACY_REQUIRED`.
  Its number needs no reservation by hand if it's in an extension range that has shipped.

**Marks**
- A mark is refused if it's misplaced, or has capitals or one typo. It's refused if it runs into
  other text too, but for the slips that README.md says go unnoticed. So is a rename whose old name
  hasn't shipped, and @not-renamed beside @renamed-from.
- @not-renamed may go on a group, or after a message that's all on one line, but not on an enum. It
  covers only its own message, and takes away no history that the name or a package's mark gives it.
- A comment on its own line may mention a mark in quotes, or in the middle of a sentence. The mark
  of a declaration that's commented out there doesn't count.
- After live code on its line, a mark is refused if a commented-out declaration comes between them,
  even in an earlier comment. In a release it doesn't count, and isn't refused.
- Words before a `;`, a `{` or a `[` are taken for such a declaration if they have two of these
  signs: they stand alone, they have a number, a comment follows them, or they have a keyword or a
  type that the file names. So `in percent; @frequent` counts, and `in percent; // @frequent` is
  refused.

**Renamed fields**
- A field that's renamed without a mark is a deleted field and a new one. To declare it afterward,
  add the mark and remove the reservation.
- A new field may take a renamed field's old name, and gets a fresh number.
- A mark that has shipped can't declare a second rename between the same two names.
- A field's earlier marks may stay beside its new one. If a mark's name has stood for several
  fields, even deleted ones that shipped with that mark, and is still in use or another one's number
  is written, the field has to have its own number written. Then a field whose type changes may have
  just that one mark.
- A field is refused until it's marked or its number is removed, if that number has shipped with
  another name too and no mark connects them. The same goes for a line that has the name, type and
  number that a field had before it was renamed, as after a revert, unless another field has that
  number too.
- A group's mark renames both its field and its message, so it gives the name with its capitals.

**Renamed types and packages**
- The old name of a message can't be used again while the renamed one is in the given files.
- A package's mark covers all its files, and its deleted messages, even once the mark has gone. But
  if the old package is still in the given files, the mark moves only its own file. Two types that
  have been declared side by side stay apart when their packages merge, but if the marked file
  itself declares one of them, that's refused. It's refused even if the package's mark has shipped,
  for a type that's new to that file. Removing the mark keeps the two apart.
- A type's former name without a dot is looked for in its present scope. So when a type moves,
  replace an older mark of that kind.
- The refusal of a message that seems renamed names each lacking message that was ever top-level
  with its name, and the closest lookalike. A file that's left out of a run counts as lacking, so
  its messages can cause that refusal. So can the numbers that a first run gave, if they make a
  message a lookalike.

**Fixes**
- An extension with a number that the base gives to one is compared with the base alone. But any
  extension is refused if its number has shipped, and never with its type.
- A field that the base lacks doesn't get its number from a later release if a release has reserved
  that. If a still later release renamed it, it gets the number with no mark or the ones that it
  shipped with. It doesn't if the fix or its base has that field under another name, or if its name
  has also shipped with another number. An extension doesn't follow such a rename.
- A name that a later release gave to a field of the base is a new field while that field is in the
  fix. Otherwise it's that field, even without a mark, and even if a release has reserved its
  number. Of two such names, the later one is that field. One that's written with another number
  that it could keep is taken for the field that has that number.
- A name that such a field only had in between is the exception. If the base's `a` was renamed to
  `b` and then to `c`, `b` is refused without a mark, unless a release has reserved the number.
- A fix may rename a field with a mark. The field has to have its number written if that mark has
  shipped on another number and the old name is still in the file.
- A field of the base is judged as on the main line if one of its marks gives a name that its number
  has never had, or another field of the base whose number is written on it.
- If a field of the base has to leave its number, it takes the one that it has in another release,
  as after the same change of type. That number has to be written if there are several, or if the
  field's name is in a mark that has shipped. Otherwise it gets a fresh one.
- A fix lacks only the messages and files that its base has, so only those can make a new message
  seem renamed or a type's name unclear, or count as left out. A fix may delete a whole message.
- If `--fix-of` is given twice, the last one counts.
- A file that's just as it is in the base may have exact copies, and isn't refused for its marks.

**Files that are left out**
- If a message is copied with a @renamed-from mark, and the original's file isn't given, the two
  ship with one history. After that, a run with both is refused, and a run with one reserves the
  other's numbers, until the mark is taken out of the archived release.
- The refusal of a change of type in a file that's left out covers extensions, a new public import,
  and a deleted type that hid another. For that refusal, a shipped file counts as given if a given
  one has its name and one of its types, or its path and package, or matches no other and has one of
  its types unchanged in kind.
- That change isn't refused if a release already has the field with the new type. By rule 3, it
  still is if the new type's number has been reserved and the old one's hasn't, as when a type
  changes back. In a fix, the new type has to have shipped on the field's own number.
- A field that has been deleted still counts. If `Gear` became a message in the release that deleted
  `Gear gear`, a run on gear.proto alone is always refused, and the whole folder has to be given.

**Reading and saving**
- The order of the releases doesn't matter, and nor does which file a message is in.
- In an archive, hidden entries and those named README* are passed over. Anything else that isn't a
  release is refused, as is a broken link or a link to a folder inside a release. A release's files
  can't be edited.
- In a folder, only the files that end with .proto are read. The ending may have capitals.
- A link to a folder inside an edited folder isn't followed, and gets a warning. A linked .proto
  file that leads out of the given folder is refused.
- A release may hold exact copies of a file, but not two definitions of one name.
- Each file is replaced in one step, unless it has changed since it was read. If a save fails, the
  exit code is 2, and the files before it stay saved. Once the cause has been put right, another run
  finishes the job.
- If the report can't be printed, the files are saved all the same. The exit code is 141 for a
  closed pipe, and otherwise 101.
