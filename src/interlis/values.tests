fn value_of(kind: Kind, fields: Str) -> Value {
  row = Row { line: 7, tag: "OBJE", fields: "1 {fields}".words().map(word => "{word}") }
  attribute = Attribute { name: "A", line: 1, is_optional: true, kind }
  read_values(row, 1, [attribute], Coding { blank: "~", undefined: "?", continuation: "\\" })[0]
}

fn refusal(kind: Kind, fields: Str) -> Text {
  _ = value_of(kind, fields) catch remark { return remark.message }
  ""
}

test value_of {
  :text, "Im~Boden_1"              => :text("Im Boden_1")
  :text, "?"                       => :undefined
  :reference("T"), "a~1"           => :text("a~1")
  :number, "+012.50"               => :number("12.50")
  :date, "19991231"                => :text("1999-12-31")
  :choice(["a", "b.c"]), "1"       => :text("b.c")
  :coordinate(2), "? ?"            => :undefined
  :coordinate(3), "0.001 2 455.20" => :position(Point { x: 1_000_000, y: 2_000_000_000 }, "455.20")
}

test refusal {
  :text, "a b"             => "OBJE needs 2 fields here, but has 3"
  :number, "1,5"           => "'1,5' isn't a number, for A"
  :date, "1.1.1999"        => "'1.1.1999' isn't a date as YYYYMMDD, for A"
  :choice(["a", "b"]), "2" => "'2' isn't a code from 0 to 1, for A"
  :coordinate(2), "1 ?"    => "'1 ?' isn't a point with up to 9 decimals, within 1e9 of the origin, for A"
}
