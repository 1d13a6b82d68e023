fn texts(source: Str) -> List<Text> { Tokens(source).all.map(token => token.text) }

test texts {
  "A_1: [-1.5..20];"            => ["A_1", ":", "[", "-1.5", "..", "20", "]", ";", ""]
  "->B // !! ü // END M."       => ["->", "B", "// !! ü //", "END", "M", ".", ""]
  "a !! b //\r\n/* c */ 0x5F ü" => ["a", "0x5F", "ü", ""]
}

test "lines are counted through comments and explanations" {
  expect Tokens("a !! x\nb // y\n// c /*\n\n*/ d").all.map(token => token.line)
    == [1, 2, 2, 3, 5, 5]
}

test "a mistake says what was expected and what was found" {
  var tokens = Tokens("END\n// open")
  expect tokens.need("END ;") fails Remark {
    line: 2,
    message: "expected ';', but found a '//' that is never closed",
  }
}
