// Each row as its line, tag and fields, or else the mistake.
fn outline(source: Str) -> Text {
  var parts = List<Text>()
  {
    var rows = Rows(source, "\\")
    while not rows.is_at("") {
      row = rows.advance()
      parts.push("{row.line} {row.tag}({row.fields.join(",")})")
    }
  } catch remark {
    return "{remark.line}: {remark.message}"
  }

  parts.join(" ")
}

test outline {
  "SCNT\nfree \\\n////\nMTID a\r\n\r\nENDE  \r\n\u{1a}" => "4 MTID(a) 6 ENDE()"
  "OBJE 1  a \\\nCONT b\\\nCONT c\nETAB" => "1 OBJE(1,a,b,c) 4 ETAB()"
  "OBJE 1 C:\\\nETAB"                    => "1 OBJE(1,C:\\) 2 ETAB()"
  "OBJE 1 \\\nETAB"                      => "1: this line is continued, but no CONT follows it"
  "\\\nCONT"                             => "1: this row has no tag"
  "\nSCNT\nfree"                         => "2: SCNT has no //// to end it"
  ""                                     => ""
}
