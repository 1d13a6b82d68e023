// Splits a model file into tokens, and steps through them.
import /src/remark { Remark }

// An explanation is free text between two pairs of slashes. One that has no end, or a comment that
// has none, is `unclosed`, so that it's reported only if nothing before it is wrong.
pub type Kind = name | number | symbol | explanation | unclosed | end

pub data Token { kind: Kind, text: Text, line: Int }

// The last token is always the end of the file.
pub type Tokens { all: List<Token>, at: Int }

const word_bytes = ascii_set_where(c => c is 'a'..='z' | 'A'..='Z' | '0'..='9' | '_')

pub fn Tokens.new(source: Str) -> Tokens {
  // Files from DOS end with a Ctrl-Z.
  var rest = source.trim_prefix("\u{feff}").trim_end().trim_suffix("\u{1a}")
  var all = List<Token>(), line = 1
  while not rest.is_empty() {
    (kind, size) = first_token(rest)
    if kind is some(found) { all.push(Token { kind: found, text: rest[..size], line }) }
    line += rest[..size].count("\n")
    rest = rest[size..]
  }

  all.push(Token { kind: :end, text: "", line: all.last()?.line else 1 })
  Tokens { all, at: 0 }
}

// The kind and size of the token that `text` starts with. Spaces and comments have no kind.
fn first_token(text: Str) -> (Kind?, Int) {
  if text[0].is_space() { return (none, 1) }
  if text.starts_with("!!") { return (none, text.find_or_end('\n')) }
  if text.starts_with("/*") { return enclosed(text, "*/", none) }
  if text.starts_with("//") { return enclosed(text, "//", :explanation) }
  if text.starts_with("->") or text.starts_with("..") { return (:symbol, 2) }
  if text[0].is_letter() { return (:name, text.skip(0, word_bytes)) }

  // A number takes any letters with it, as in 0x5F.
  start = if text[0] is '+' | '-' { 1 } else { 0 }
  if has_digit_at(text, start) {
    end = text.skip(start, word_bytes)
    has_fraction = text.get(end) == '.' and has_digit_at(text, end + 1)
    return (:number, if has_fraction { text.skip(end + 1, word_bytes) } else { end })
  }

  (_, size) = text.decode_char(0) else panic("text starts with a whole character")
  (:symbol, size)
}

fn has_digit_at(text: Str, at: Int) -> Bool { text.get(at) is some(byte) and byte.is_digit() }

fn enclosed(text: Str, closing: Str, kind: Kind?) -> (Kind?, Int) {
  if text[2..].find_bytes(closing) is some(at) { (kind, at + 4) } else { (:unclosed, text.size) }
}

pub fn Tokens.peek(self, ahead: Size = 0) -> read Token { @all[min(@at + ahead, @all.size - 1)] }

pub fn Tokens.line(self) -> Int { @peek().line }

pub fn Tokens.is_at(self, text: Str) -> Bool { @peek().text == text }

// Moves past the next token if it has this text.
pub fn Tokens.eat(edit self, text: Str) -> Bool {
  if not @is_at(text) { return false }
  @at += 1
  true
}

// Moves past each of the words in turn, as in "WITHOUT OVERLAPS >", or fails.
pub fn Tokens.need(edit self, words: Str) {
  for word in words.words() {
    if not @eat(word) { fail @unexpected("'{word}'") }
  }
}

// Returns the next token's text, or fails if it's of another kind.
pub fn Tokens.next(edit self, kind: Kind) -> Text {
  if @peek().kind != kind {
    fail @unexpected(if kind == :explanation { "an explanation" } else { "a {kind.name}" })
  }

  @at += 1
  @all[@at - 1].text
}

// Moves on to the next of these words, or to the end of the file.
pub fn Tokens.skip_to(edit self, words: [Str]) {
  while not words.any(word => @is_at(word)) and @peek().kind is not (:end | :unclosed) { @at += 1 }
}

pub fn Tokens.unexpected(self, wanted: Str) -> Remark {
  found = match @peek().kind {
    :name | :number | :symbol => "'{@peek().text}'"
    :explanation => "an explanation"
    :unclosed => "a '{@peek().text[..2]}' that is never closed"
    :end => "the end of the file"
  }

  Remark { line: @line(), message: "expected {wanted}, but found {found}" }
}
