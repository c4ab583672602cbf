import ./definitions { Source }
import ./update

// Which of five fields a message has.
type Fields = [Bool; 5]

fn source_of(prefix: Str, messages: [Fields]) -> List<Source> {
  var text = ""
  for index, fields in messages {
    text.add("message {prefix}{index} \{")
    for at, is_there in fields {
      if is_there { text.add(" bool f{at} = {at + 1};") }
    }

    text.add(" }\n")
  }

  [Source { path: "a.proto", bytes: text.into_bytes() }]
}

fn shared(a: Fields, b: Fields) -> Int { [0, 1, 2, 3, 4].count(at => a[at] and b[at]) }

test "the warning names a closest vanished message, if one has most of the fields" (
  vanished: List<Fields>,
  fields: Fields,
) {
  releases = [definitions.parse_all(source_of("Old", vanished))]
  lines = update.run(source_of("New", [fields]), releases)[0].report
  most = vanished.map(other => shared(other, fields)).max() else 0
  if most * 2 <= shared(fields, fields) {
    expect lines == []
    return
  }

  named = lines[0].cut_text(".Old").1?.to_int() else panic("it ends with the message's name")
  expect shared(vanished[named], fields) == most
}
