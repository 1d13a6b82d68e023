// Reads an INTERLIS 1 model, which declares what a transfer file's records mean.
import /src/remark { Remark }
import ./kinds { Attribute, Domains }
import ./tokens { Tokens }

pub data Model {
  name: Text,
  topics: List<Topic>,
  coding: Coding,
  skipped: List<Remark>,  // unsupported constructs that the rest can be read without
}

pub data Topic { name: Text, tables: List<Table> }

pub data Table { name: Text, attributes: List<Attribute> }

// The characters that a transfer file gives a special meaning.
pub data Coding {
  blank: Text,         // stands for a space in a text
  undefined: Text,     // stands for a missing value
  continuation: Text,  // ends a line that goes on in the next
}

pub fn Topic.table(self, name: Str) -> read Table? { @tables.first_where(it => it.name == name) }

// The lines of an AREA or a SURFACE attribute come in a table of their own.
pub fn line_table_name(owner: Table, attribute: Attribute) -> Text {
  "{owner.name}_{attribute.name}"
}

pub fn read_model(source: Str) -> Model {
  var tokens = Tokens(source), domains = Domains(), skipped = List<Remark>()
  if tokens.is_at("INTERLIS") { fail unsupported(tokens, "INTERLIS 2") }

  tokens.need("TRANSFER")
  _ = tokens.next(:name)
  tokens.need(";")
  kinds.read_domains(edit tokens, edit domains)
  tokens.need("MODEL")
  name = tokens.next(:name)
  kinds.read_domains(edit tokens, edit domains)
  var topics = List<Topic>()
  while tokens.is_at("TOPIC") {
    line = tokens.line()
    topic = read_topic(edit tokens, copy domains)
    if topics.any(other => other.name == topic.name) {
      fail Remark { line, message: "the topic {topic.name} is declared twice" }
    }

    topics.push(topic)
  }

  tokens.need("END {name} .")
  skip_derived_sections(edit tokens, edit skipped)
  tokens.need("FORMAT")
  if tokens.is_at("FIX") { fail unsupported(tokens, "FORMAT FIX") }
  tokens.need("FREE ;")
  coding = read_coding(edit tokens, edit skipped)
  if tokens.peek().kind != :end { fail tokens.unexpected("the end of the file") }

  Model { name, topics, coding, skipped }
}

fn unsupported(tokens: Tokens, what: Str) -> Remark {
  Remark { line: tokens.line(), message: "unsupported: {what}" }
}

// The domains that a topic declares are its own, and hide the model's.
fn read_topic(edit tokens: Tokens, take domains: Domains) -> Topic {
  tokens.need("TOPIC")
  var topic = Topic { name: tokens.next(:name), tables: [] }
  tokens.need("=")
  var names = TableNames()
  while not tokens.is_at("END") {
    if tokens.is_at("DOMAIN") {
      kinds.read_domains(edit tokens, edit domains)
      continue
    }

    line = tokens.line()
    declared = read_table(edit tokens, domains)
    if topic.table(declared.name) is not none {
      fail Remark { line, message: "the table {declared.name} is declared twice" }
    }

    add_names(edit names, declared, line)
    topic.tables.push(declared)
  }

  tokens.need("END {topic.name} .")
  check_references(topic)
  topic
}

// What each name in a TABL row stands for, in a report's words.
type TableNames = Map<Text, Text>

fn add_names(edit names: TableNames, declared: Table, line: Int) {
  add_name(edit names, declared.name, "the table {declared.name}", line)
  for attribute in declared.attributes {
    if attribute.kind is :area(_) | :surface(_) {
      meaning = "the line table of {declared.name}.{attribute.name}"
      add_name(edit names, line_table_name(declared, attribute), meaning, attribute.line)
    }
  }
}

fn add_name(edit names: TableNames, name: Str, meaning: Str, line: Int) {
  if names.get(name) is some(earlier) {
    fail Remark { line, message: "{meaning} and {earlier} are both named {name}" }
  }

  names[name] = meaning
}

fn read_table(edit tokens: Tokens, domains: Domains) -> Table {
  _ = tokens.eat("OPTIONAL")
  tokens.need("TABLE")
  name = tokens.next(:name)
  tokens.need("=")
  attributes = kinds.read_table_attributes(edit tokens, domains)
  kinds.skip_identifications(edit tokens)
  tokens.need("END {name} ;")
  Table { name, attributes }
}

fn check_references(topic: Topic) {
  for declared in topic.tables {
    for attribute in declared.attributes {
      if attribute.kind is :reference(target) and topic.table(target) is none {
        fail Remark {
          line: attribute.line,
          message: "the topic {topic.name} has no table {target}",
        }
      }
    }
  }
}

fn skip_derived_sections(edit tokens: Tokens, edit skipped: List<Remark>) {
  while tokens.is_at("DERIVATIVES") or tokens.is_at("VIEW") {
    skipped.push(unsupported(tokens, "the {tokens.peek().text} section is skipped"))
    _ = tokens.next(:name)
    tokens.skip_to(["DERIVATIVES", "VIEW", "FORMAT"])
  }
}

fn read_coding(edit tokens: Tokens, edit skipped: List<Remark>) -> Coding {
  tokens.need("CODE")
  if tokens.is_at("FONT") {
    skipped.push(unsupported(tokens, "FONT is ignored, and text is read as UTF-8 or Latin-1"))
    tokens.need("FONT =")
    _ = tokens.next(:explanation)
    tokens.need(";")
  }

  blank = read_character(edit tokens, "BLANK =", "_")
  undefined = read_character(edit tokens, ", UNDEFINED =", "@")
  continuation = read_character(edit tokens, ", CONTINUE =", "\\")

  // Ids are only compared as text, so their type doesn't matter.
  tokens.need("; TID =")
  if not (tokens.eat("I16") or tokens.eat("I32") or tokens.eat("ANY")) {
    _ = tokens.next(:explanation)
  }

  tokens.need("; END .")
  Coding { blank, undefined, continuation }
}

fn read_character(edit tokens: Tokens, lead: Str, usual: Str) -> Text {
  tokens.need(lead)
  if tokens.eat("DEFAULT") { return usual }

  line = tokens.line()
  number = tokens.next(:number).lower_ascii()
  code = if number.strip_prefix("0x") is some(hex) {
    hex.parse_digits(16)
  } else {
    number.parse_digits(10)
  }

  if code is some(value) and 33 <= value <= 126 { return "{Char(u8(value))}" }

  fail Remark {
    line,
    message: "unsupported: the character code {number}, which isn't visible ASCII",
  }
}
