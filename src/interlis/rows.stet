// Steps through a transfer file's rows. A row is a tag and its fields, on one line or continued.
import /src/remark { Remark }

// At the end of the file, the tag is empty.
pub data Row { line: Int, tag: Text, fields: List<Text> }

pub type Rows { lines: List<Str>, at: Int, continuation: Text, pub readonly current: Row }

pub fn Rows.new(source: Str, continuation: Text) -> Rows {
  // Files from DOS end with a Ctrl-Z.
  lines = source.trim_end().trim_suffix("\u{1a}").lines()
  var rows = Rows { lines, at: 0, continuation, current: Row { line: 1, tag: "", fields: [] } }
  _ = rows.advance()
  if rows.is_at("SCNT") {
    rows.skip_description()
    _ = rows.advance()
  }

  rows
}

// The free text at the top of the file isn't made of rows.
fn Rows.skip_description(edit self) {
  size = @lines[@at..].find_where(line => line.starts_with("////"))
    else fail Remark { line: @current.line, message: "SCNT has no //// to end it" }
  @at += size + 1
}

pub fn Rows.is_at(self, tag: Str) -> Bool { @current.tag == tag }

// Returns the current row and moves on, or fails if it has another tag.
pub fn Rows.next(edit self, tag: Str) -> Row {
  if not @is_at(tag) { fail @unexpected(tag) }
  @advance()
}

// Like `next`, for a row that has only a tag.
pub fn Rows.need(edit self, tag: Str) { @next(tag).need_fields(0) }

pub fn Rows.unexpected(self, wanted: Str) -> Remark {
  message = match @current.tag {
    "" => "expected {wanted}, but found the end of the file"
    "PERI" | "EDGE" => "unsupported: the {@current.tag} record"
    else => "expected {wanted}, but found '{@current.tag.first_bytes(20)}'"
  }

  Remark { line: @current.line, message }
}

fn Rows.advance(edit self) -> Row {
  while @at < @lines.size and @lines[@at].is_blank() { @at += 1 }
  if @at == @lines.size {
    return replace(edit @current, Row { line: max(@at, 1), tag: "", fields: [] })
  }

  line = @at + 1
  var words = List<Text>(), text = @lines[@at].trim_end()
  @at += 1
  while text.strip_suffix(@continuation) is some(start) and @is_continued() {
    for word in start.words() { words.push(word) }
    text = @lines[@at].trim().trim_prefix("CONT")
    @at += 1
  }

  for word in text.words() { words.push(word) }
  if words.is_empty() { fail Remark { line, message: "this row has no tag" } }
  if words.last() == @continuation {
    fail Remark { line: @at, message: "this line is continued, but no CONT follows it" }
  }

  tag = words.remove(0)
  replace(edit @current, Row { line, tag, fields: words })
}

fn Rows.is_continued(self) -> Bool { @at < @lines.size and @lines[@at].words().first() == "CONT" }

pub fn Row.remark(self, message: Text) -> Remark { Remark { line: @line, message } }

pub fn Row.need_fields(self, count: Int) {
  if @fields.size != count {
    fail @remark("{@tag} needs {count.with_noun("field", "fields")} here, but has {@fields.size}")
  }
}

// The only field of a row such as TOPI or TABL.
pub fn Row.name(self) -> Text {
  @need_fields(1)
  @fields[0]
}
