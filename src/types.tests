test "these are all the changes from one scalar to another that keep a number" {
  var changes = List<Text>()
  for known in Scalar.all {
    for sent in Scalar.all {
      if sent != known and is_readable(:single(:scalar(sent)), :single(:scalar(known))) {
        changes.push("{known.name} to {sent.name}")
      }
    }
  }

  expect changes == [
    "int64 to int32", "int64 to uint32", "uint64 to uint32", "sint64 to sint32", "bytes to string",
  ]
}

test "a field can't change its shape, and a map's keys count too" {
  small = Value.scalar(:int32)
  large = Value.scalar(:int64)
  expect not is_readable(:repeated(small), :single(small))
  expect not is_readable(:single(small), :repeated(small))
  expect is_readable(:map(small, small), :map(large, large))
  expect not is_readable(:map(large, small), :map(small, small))
  expect not is_readable(:map(small, large), :map(small, small))
}

test "a message or an enum can't become another type" {
  gear = FieldType.single(:named("Gear", :enum))
  expect is_readable(:single(:named("Gear", none)), gear)
  other: Value =
    each(:named("Mode", :enum), :named("Gear", :message), :group("Gear"), :scalar(:int32))
  expect not is_readable(:single(other), gear) and not is_readable(gear, :single(other))
}
