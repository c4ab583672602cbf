# field-numbers

Numbers the fields of hand-written `.proto` files, so that cars on old software never misread a newer
message. SPEC.md says what it has to do.
