fn texts(source: [u8]) -> Text {
  split(source).0.map(token => token.text).join(" ").trim_end()
}

test "comments and strings hide what's in them" {
  expect texts(`a.b x=1; // y = 2;`) == "a . b x = 1 ;"
  expect texts(`a /* b // */ c /*/ d */ e`) == "a c e"
  expect texts(`a "b \" // }" c '"' d "\\" e`) == `a " c " d " e`
}

test "a token knows where it is" {
  expect split("a\r\n/*\n*/ bc").0[1]
    == Token { kind: :word, text: "bc", start: 9, end: 11, line: 3 }
}

test "a byte order mark and a Latin-1 comment are passed over" {
  expect texts(concat([byte_order_mark, "a // ", [0xb0], "C\nb"])) == "a b"
}

test "what can't be split is reported with its line" {
  expect split("\n/* a") fails Problem { line: 2, message: "this comment never ends" }
  expect split("'a\\\n'") fails Problem { line: 1, message: "this string never ends" }
  expect split("é") fails Problem { line: 1, message: "unexpected byte 0xc3" }
}

test "integers are read in three bases" {
  expect split("0 17 017 0x1F 09 1e3 x 99999999999999999999").0.map(token => token.integer())
    == [0, 17, 15, 31, none, none, none, none, none]
}

test "any bytes are split or reported" (source: List<u8>) {
  (tokens, _) = split(source) catch _ { return }
  expect tokens.last()?.kind == :end
}
