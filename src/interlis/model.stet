// Reads an INTERLIS 1 model, which declares what a transfer file's records mean.
import /src/remark { Remark }
import ./kinds { Attribute, Domains, Lines }
import ./tokens { Tokens }

pub data Model {
  name: Text,
  topics: List<Frozen<Topic>>,  // shared with each TOPI section that's read
  coding: Coding,
  skipped: List<Remark>,  // unsupported constructs that the rest can be read without
}

pub data Topic {
  name: Text,
  tables: List<Table>,
  by_name: Map<Text, Named>,  // each name that a TABL row may have
}

// The description says which table it is, in a report's words.
pub data Named { contents: Contents, description: Text }

pub type Contents =
  | records(Size)         // of the table at this position
  | boundaries(Lines)     // of an AREA
  | surface_lines(Lines)  // of a SURFACE

pub data Table { name: Text, attributes: List<Attribute> }

// The characters that a transfer file gives a special meaning.
pub data Coding {
  blank: Text,         // stands for a space in a text
  undefined: Text,     // stands for a missing value
  continuation: Text,  // ends a line that goes on in the next
}

pub fn Topic.table(self, name: Str) -> read Table? {
  :records(at) = (try @by_name.get(name)).contents else return none
  @tables[at]
}

// The lines of an AREA or a SURFACE attribute come in a table of their own.
pub fn line_table_name(owner: Table, attribute: Attribute) -> Text {
  "{owner.name}_{attribute.name}"
}

pub fn read_model(source: Str) -> Model {
  var tokens = Tokens(source), domains = Domains(), skipped = List<Remark>()
  if tokens.is_at("INTERLIS") { fail unsupported(tokens, "INTERLIS 2") }

  tokens.need("TRANSFER")
  _ = tokens.next(:name)
  tokens.need(";")
  kinds.read_domains(edit tokens, edit domains)
  tokens.need("MODEL")
  name = tokens.next(:name)
  kinds.read_domains(edit tokens, edit domains)
  var topics = List<Frozen<Topic>>()
  while tokens.is_at("TOPIC") {
    line = tokens.line()
    topic = read_topic(edit tokens, copy domains)
    if topics.any(other => other.name == topic.name) {
      fail Remark { line, message: "the topic {topic.name} is declared twice" }
    }

    topics.push(Frozen.of(topic))
  }

  tokens.need("END {name} .")
  skip_derived_sections(edit tokens, edit skipped)
  tokens.need("FORMAT")
  if tokens.is_at("FIX") { fail unsupported(tokens, "FORMAT FIX") }
  tokens.need("FREE ;")
  coding = read_coding(edit tokens, edit skipped)
  if tokens.peek().kind != :end { fail tokens.unexpected("the end of the file") }

  Model { name, topics, coding, skipped }
}

fn unsupported(tokens: Tokens, what: Str) -> Remark {
  Remark { line: tokens.line(), message: "unsupported: {what}" }
}

// The domains that a topic declares are its own, and hide the model's.
fn read_topic(edit tokens: Tokens, take domains: Domains) -> Topic {
  tokens.need("TOPIC")
  var topic = Topic { name: tokens.next(:name), tables: [], by_name: Map() }
  tokens.need("=")
  while not tokens.is_at("END") {
    if tokens.is_at("DOMAIN") {
      kinds.read_domains(edit tokens, edit domains)
      continue
    }

    line = tokens.line()
    topic.add_table(read_table(edit tokens, domains), line)
  }

  tokens.need("END {topic.name} .")
  check_references(topic)
  topic
}

// Names the table, and the line table of each of its AREAs and SURFACEs.
fn Topic.add_table(edit self, take declared: Table, line: Int) {
  description = "the table {declared.name}"
  @add_name(declared.name, Named { contents: :records(@tables.size), description }, line)
  for attribute in declared.attributes {
    contents: Contents = match attribute.kind {
      :area(lines) => :boundaries(lines)
      :surface(lines) => :surface_lines(lines)
      else => continue
    }

    named = Named { contents, description: "the line table of {declared.name}.{attribute.name}" }
    @add_name(line_table_name(declared, attribute), named, attribute.line)
  }

  @tables.push(declared)
}

fn Topic.add_name(edit self, name: Str, take named: Named, line: Int) {
  if @by_name.get(name) is some(earlier) {
    message = if named.contents is :records(_) and earlier.contents is :records(_) {
      "{named.description} is declared twice"
    } else {
      "{named.description} and {earlier.description} are both named {name}"
    }

    fail Remark { line, message }
  }

  @by_name[name] = named
}

fn read_table(edit tokens: Tokens, domains: Domains) -> Table {
  _ = tokens.eat("OPTIONAL")
  tokens.need("TABLE")
  name = tokens.next(:name)
  tokens.need("=")
  attributes = kinds.read_table_attributes(edit tokens, domains)
  kinds.skip_identifications(edit tokens)
  tokens.need("END {name} ;")
  Table { name, attributes }
}

fn check_references(topic: Topic) {
  for declared in topic.tables {
    for attribute in declared.attributes {
      if attribute.kind is :reference(target) and topic.table(target) is none {
        fail Remark {
          line: attribute.line,
          message: "the topic {topic.name} has no table {target}",
        }
      }
    }
  }
}

fn skip_derived_sections(edit tokens: Tokens, edit skipped: List<Remark>) {
  while tokens.is_at("DERIVATIVES") or tokens.is_at("VIEW") {
    skipped.push(unsupported(tokens, "the {tokens.peek().text} section is skipped"))
    _ = tokens.next(:name)
    tokens.skip_to(["DERIVATIVES", "VIEW", "FORMAT"])
  }
}

fn read_coding(edit tokens: Tokens, edit skipped: List<Remark>) -> Coding {
  tokens.need("CODE")
  if tokens.is_at("FONT") {
    skipped.push(unsupported(tokens, "FONT is ignored, and text is read as UTF-8 or Latin-1"))
    tokens.need("FONT =")
    _ = tokens.next(:explanation)
    tokens.need(";")
  }

  blank = read_character(edit tokens, "BLANK =", "_")
  undefined = read_character(edit tokens, ", UNDEFINED =", "@")
  continuation = read_character(edit tokens, ", CONTINUE =", "\\")

  // Ids are only compared as text, so their type doesn't matter.
  tokens.need("; TID =")
  if not (tokens.eat("I16") or tokens.eat("I32") or tokens.eat("ANY")) {
    _ = tokens.next(:explanation)
  }

  tokens.need("; END .")
  Coding { blank, undefined, continuation }
}

fn read_character(edit tokens: Tokens, lead: Str, usual: Str) -> Text {
  tokens.need(lead)
  if tokens.eat("DEFAULT") { return usual }

  line = tokens.line()
  number = tokens.next(:number).lower_ascii()
  code = if number.strip_prefix("0x") is some(hex) {
    hex.parse_digits(16)
  } else {
    number.parse_digits(10)
  }

  if code is some(value) and 33 <= value <= 126 { return "{Char(u8(value))}" }

  fail Remark {
    line,
    message: "unsupported: the character code {number}, which isn't visible ASCII",
  }
}
