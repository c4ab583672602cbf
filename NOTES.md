# Notes

## Open questions
SPEC.md leaves these open. Each says what the program does for now.

- **Which format?** Protocol Buffers `.proto` files, whose short numbers are 1 to 15.
- **Which type changes are compatible?** Only those where an old car reads every value of the new
  type as it was sent. That's stricter than the Protocol Buffers guide: `int32` to `int64` gets a
  fresh number, since an old car would cut a large value short. `int64` to `int32` keeps its number,
  which trusts the team that the values old cars *send* fit the narrower type.
- **"Unique within each message, including nested ones"** is read as: a nested message is numbered
  too, and has numbers of its own, so it may use one that its parent uses.
- **Are enum values and extensions fields?** No. They're left as they're written, and aren't compared
  with the releases, though an old car could misread a reused number there too.

## Rules that must always hold
1. A number that has ever shipped is never given to a different field.
2. A shipped field keeps its number, even if it was renamed by declaration or the number was changed
   by accident.
3. A field whose type changed incompatibly gets a number that has never shipped.
4. Every shipped number that's no longer in use is reserved, and no field has a reserved number.
5. No two fields of a message have the same number.
6. A new frequent field gets a short number whenever one is free.
7. Nothing in my files changes but numbers and reservations, and a second run changes nothing.
