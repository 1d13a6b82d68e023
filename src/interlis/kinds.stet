// The types that a model can give an attribute, and how they're read.
import /src/geometry/plane { Length }
import /src/numbers
import /src/remark { Remark }
import ./tokens { Tokens }

pub data Attribute { name: Text, line: Int, is_optional: Bool, kind: Kind }

pub type Dimensions = Int where 2 <= it <= 3

pub type Kind =
  | text
  | number
  | date
  | choice(List<Text>)  // the names of an enumeration's values, in the order of their codes
  | coordinate(Dimensions)
  | reference(Text)  // the table that it refers to
  | polyline(Lines)
  | surface(Lines)
  | area(Lines)

pub data Lines {
  dimensions: Dimensions,
  max_overlap: Length,
  attributes: List<Attribute>,  // those that LINEATTR gives each line
}

// The types that have been given a name.
pub type Domains = Map<Text, Kind>

// Reads a DOMAIN section, if one is next.
pub fn read_domains(edit tokens: Tokens, edit domains: Domains) {
  if not tokens.eat("DOMAIN") { return }
  while tokens.peek(1).text == "=" {
    name = tokens.next(:name)
    tokens.need("=")
    domains[name] = read_kind(edit tokens, domains)
    tokens.need(";")
  }
}

pub fn read_table_attributes(edit tokens: Tokens, domains: Domains) -> List<Attribute> {
  read_attributes(edit tokens, (edit rest) => read_kind(edit rest, domains))
}

fn read_attributes(
  edit tokens: Tokens,
  read_type: fn(edit Tokens) -> Kind fails Remark,
) -> List<Attribute> {
  var attributes = List<Attribute>()
  while tokens.peek(1).text == ":" {
    line = tokens.line()
    name = tokens.next(:name)
    if attributes.any(other => other.name == name) {
      fail Remark { line, message: "the attribute {name} is declared twice" }
    }

    tokens.need(":")
    is_optional = tokens.eat("OPTIONAL")
    kind = if tokens.eat("->") {
      Kind.reference(tokens.next(:name))
    } else {
      read_type(edit tokens)
    }

    if tokens.peek().kind == :explanation { _ = tokens.next(:explanation) }
    tokens.need(";")
    attributes.push(Attribute { name, line, is_optional, kind })
  }

  attributes
}

// Passes over NO IDENT, or IDENT and its keys, which don't affect how a transfer is read.
pub fn skip_identifications(edit tokens: Tokens) {
  if tokens.eat("NO") { return tokens.need("IDENT") }

  tokens.need("IDENT")
  while not tokens.is_at("END") {
    _ = tokens.next(:name)
    if not tokens.eat(",") { tokens.need(";") }
  }
}

fn read_kind(edit tokens: Tokens, domains: Domains) -> Kind {
  if tokens.eat("POLYLINE") { return :polyline(read_lines(edit tokens, domains)) }
  if tokens.eat("SURFACE") { return :surface(read_lines(edit tokens, domains)) }
  if tokens.eat("AREA") { return :area(read_lines(edit tokens, domains)) }
  if domains.get(tokens.peek().text) is some(kind) {
    _ = tokens.next(:name)
    return kind
  }

  read_plain_kind(edit tokens, domains)
}

// Any type but a line, a surface or an area.
fn read_plain_kind(edit tokens: Tokens, domains: Domains) -> Kind {
  if tokens.eat("(") { return :choice(read_choices(edit tokens)) }
  if tokens.eat("[") {
    skip_numbers(edit tokens, 1)
    tokens.need("..")
    skip_numbers(edit tokens, 1)
    tokens.need("]")
    return :number
  }

  line = tokens.line()
  name = tokens.next(:name)
  if name == "TEXT" { tokens.need("*") }
  if built_in(name) is some((kind, limits)) {
    skip_numbers(edit tokens, limits)
    return kind
  }

  kind = domains.get(name)
    else fail Remark { line, message: "the type {name} is unknown or unsupported here" }
  if kind is :polyline(_) | :surface(_) | :area(_) {
    fail Remark { line, message: "the type {name} is made of lines, which isn't allowed here" }
  }

  kind
}

// A type that has a keyword, and how many numbers follow it to give its limits.
fn built_in(keyword: Str) -> (Kind, Int)? {
  match keyword {
    "TEXT" => (:text, 1)
    "DATE" => (:date, 0)
    "DIM1" | "DIM2" | "RADIANS" | "GRADS" | "DEGREES" => (:number, 2)
    "COORD2" => (:coordinate(2), 4)
    "COORD3" => (:coordinate(3), 6)
    "HALIGNMENT" => (:choice(["Left", "Center", "Right"]), 0)
    "VALIGNMENT" => (:choice(["Top", "Cap", "Half", "Base", "Bottom"]), 0)
    else => none
  }
}

fn skip_numbers(edit tokens: Tokens, count: Int) {
  for _ in 0..count {
    line = tokens.line()
    number = tokens.next(:number)
    if number.has('S') {
      fail Remark { line, message: "unsupported: the scaled number {number}" }
    }

    if numbers.normalize(number) is none {
      fail Remark { line, message: "{number} isn't a number" }
    }
  }
}

// Only the leaves of a nested enumeration have codes. They're named by their paths, as in a.b.
fn read_choices(edit tokens: Tokens) -> List<Text> {
  var choices = List<Text>(), path = List<Text>()
  loop {
    path.push(tokens.next(:name))
    if tokens.eat("(") { continue }
    choices.push(path.join("."))
    _ = path.pop()
    while not tokens.eat(",") {
      tokens.need(")")
      if path.pop() is none { return choices }
    }
  }
}

// Reads what follows POLYLINE, SURFACE or AREA.
fn read_lines(edit tokens: Tokens, domains: Domains) -> Lines {
  // A form that an explanation describes is reported if the transfer uses it.
  tokens.need("WITH (")
  loop {
    if not tokens.eat("STRAIGHTS") and not tokens.eat("ARCS") { _ = tokens.next(:explanation) }
    if not tokens.eat(",") { break }
  }

  tokens.need(") VERTEX")
  line = tokens.line()
  :coordinate(dimensions) = read_plain_kind(edit tokens, domains)
    else fail Remark { line, message: "VERTEX needs a coordinate type" }
  if tokens.eat("BASE") { _ = tokens.next(:explanation) }

  var lines = Lines { dimensions, max_overlap: 0, attributes: [] }
  if tokens.is_at("WITHOUT") { lines.max_overlap = read_max_overlap(edit tokens) }
  if tokens.eat("LINEATTR") {
    tokens.need("=")
    lines.attributes =
      read_attributes(edit tokens, (edit rest) => read_plain_kind(edit rest, domains))
    if not tokens.is_at("END") { skip_identifications(edit tokens) }
    tokens.need("END")
  }

  lines
}

fn read_max_overlap(edit tokens: Tokens) -> Length {
  tokens.need("WITHOUT OVERLAPS >")
  line = tokens.line()
  number = tokens.next(:number)
  numbers.parse_length(number)
    else fail Remark { line, message: "unsupported: an overlap of {number} metres" }
}
