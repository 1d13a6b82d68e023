fn kind_of(source: Str) -> Kind {
  var tokens =
    Tokens("DOMAIN Plan = COORD2 0.0 0.0 9.9 9.9; Way = POLYLINE WITH (ARCS) VERTEX Plan; {source}")
  var domains = Domains()
  read_domains(edit tokens, edit domains)
  kind = read_kind(edit tokens, domains)
  if tokens.peek().kind != :end { fail tokens.unexpected("the end") }
  kind
}

fn refusal(source: Str) -> Text {
  _ = kind_of(source) catch remark { return remark.message }
  ""
}

test kind_of {
  "TEXT*12"                  => :text
  "DATE"                     => :date
  "[-5..5.5]"                => :number
  "GRADS 0.0 399.9"          => :number
  "Plan"                     => :coordinate(2)
  "COORD3 0 0 -200 9 9 5000" => :coordinate(3)
  "HALIGNMENT"               => :choice(["Left", "Center", "Right"])
  "(a, b (c, d (e)), f)"     => :choice(["a", "b.c", "b.d.e", "f"])
  "Way"                      => :polyline(Lines { dimensions: 2, max_overlap: 0, attributes: [] })
}

test "an area has an overlap limit, and attributes for its lines" {
  source = "AREA WITH (STRAIGHTS, ARCS, // splines //) VERTEX Plan BASE // fixed points //"
    + " WITHOUT OVERLAPS > 0.05 LINEATTR = Since: OPTIONAL DATE // if known //; END"
  since = Attribute { name: "Since", line: 1, is_optional: true, kind: :date }
  expect kind_of(source)
    == :area(Lines { dimensions: 2, max_overlap: 50_000_000, attributes: [since] })
}

test refusal {
  "BOOLEAN"                      => "the type BOOLEAN is unknown or unsupported here"
  "[0 .. 1.0S3]"                 => "unsupported: the scaled number 1.0S3"
  "DIM1 0 1x"                    => "1x isn't a number"
  "(a, b"                        => "expected ')', but found the end of the file"
  "AREA WITH (ARCS) VERTEX DATE" => "VERTEX needs a coordinate type"
  "AREA WITH (ARCS) VERTEX Way"  => "the type Way is made of lines, which isn't allowed here"
  "AREA WITH (ARCS) VERTEX Plan WITHOUT OVERLAPS > -1" => "unsupported: an overlap of -1 metres"
  "AREA WITH (ARCS) VERTEX Plan LINEATTR = A: DATE; A: DATE; END" => "the attribute A is declared twice"
}
