// Ways to run the command inside `with_tool`, and to read what it printed.
import json
import server/scenarios { CommandResult, read_file, run_command, write_file }
import /src/deliveries { Polyline, line_table, line_text, record_table, transfer_text }
import /src/geometry/plane { Point }
import /src/numbers
import /src/village
import ./samples { rights_table }

pub fn run_files(model_text: Str, transfer: Str, options: Str = "") -> CommandResult {
  write_file("m.ili", model_text)
  write_file("t.itf", transfer)
  run_command("m.ili t.itf {options}")
}

// Runs the example, with some text in its transfer replaced.
pub fn run_changed(before: Str, after: Str, options: Str = "") -> CommandResult {
  run_files(village.model_text(), village.transfer_text().replace(before, after), options)
}

// Runs the example's model with these boundaries, whose rows start on line 9. They're followed by
// the records 0, 1 and so on, which have these points and the parcel number 1.
pub fn run_parcels(lines: [Text], points: [Text], options: Str = "") -> CommandResult {
  rows = "TABL Grundstueck;OBJE 1 1 @ 0 @;ETAB;"
    + line_table("Liegenschaft_Geometrie", lines.map(line => "@;{line}"))
    + record_table("Liegenschaft", points.map(point => "1 {point} 1"))
  run_files(village.model_text(), transfer_text("Village", "Liegenschaften", rows), options)
}

pub fn run_drawn(lines: [Polyline], points: [Point?]) -> CommandResult {
  run_parcels(lines.map(line_text), points.map(point => point.map(numbers.point_text) else "@ @"))
}

// Runs the topic L with these tables. Its rows start on line 4.
pub fn run_topic(tables: Str, rows: Str, options: Str = "") -> CommandResult {
  coding = "CODE BLANK = DEFAULT, UNDEFINED = DEFAULT, CONTINUE = DEFAULT; TID = ANY; END."
  model_text = "TRANSFER T; MODEL M TOPIC L = {tables} END L. END M. FORMAT FREE; {coding}"
  run_files(model_text, transfer_text("M", "L", rows), options)
}

// Runs the surfaces of the records 1, 2 and so on, which are on lines 5, 6 and so on. Each line
// starts with its record's id.
pub fn run_rights(count: Size, lines: [Text], options: Str = "") -> CommandResult {
  records = record_table("R", List.filled<Text>(count, "r"), first_id: 1)
  run_topic(rights_table, records + line_table("R_G", lines), options)
}

// The rows of the transfer that was run last.
pub fn rows_run() -> List<Text> {
  (read_file("t.itf") else panic("a transfer was written")).lines().map(row => "{row}")
}

// The line of record 0 in what `run_parcels` wrote last. The others follow it.
pub fn first_record_line() -> Int {
  2 + (rows_run().find("TABL Liegenschaft") else panic("the records have a table"))
}

// `number` is the parcel's number in the example's model.
pub data Written { id: Int, number: Text?, area: F64, rings: Int }

pub fn features(output: Str) -> List<Written> {
  json.parse(output).at("features").list(f: feature => Written {
    id: feature.at("properties").at("_id").text().to_int() else panic("an id is a number"),
    number: feature.at("properties").at("Liegenschaft_von.Nummer").opt_text(),
    area: feature.at("properties").at("_area").float(),
    rings: feature.at("geometry").at("coordinates").items().count(),
  })
}

// Each feature's record and area.
pub fn written_areas(output: Str) -> List<(Int, F64)> {
  features(output).map(it => (it.id, it.area))
}

// Each feature's properties as they're written, but without quotes.
pub fn properties(output: Str) -> List<Text> {
  output.lines().filter_map(row => {
    rest = try row.cut_text(`"properties":{`).1
    rest.cut('}').0.replace(`"`, "")
  })
}

// The written areas, and the reports without the file's name. The exit code has to agree with them.
pub fn outcome(result: CommandResult) -> (List<(Int, F64)>, List<Text>) {
  told: List<Text> = result.stderr.lines().map(row => {
    "{row.strip_prefix("t.itf:") else panic("a report is about the transfer")}"
  })

  expect result.exit_code == if told.is_empty() { 0 } else { 1 }
  (written_areas(result.stdout), told)
}

pub fn line_of(report: Text) -> Int { report.cut(':').0.to_int() else panic("a report has a line") }

pub fn names_record(report: Text, id: Int, line: Int) -> Bool {
  line_of(report) == line or report.contains("record {id} (line {line})")
}

// The reports, without the line numbers of boundaries, which shuffling changes.
pub fn wordings(told: [Text]) -> List<Text> {
  told
    .map(report => {
      message = report.cut(':').1 else panic("a report has a line")
      (before, some(after)) = message.cut_text("the one on line ") else return "{message}"
      "{before}{after.cut(' ').1 else ""}"
    })
    .sorted()
}

pub fn left_out(line: Int, id: Int, point: Str) -> Text {
  "{line}: the reference point of record {id} at ({point}) is in an area that a faulty boundary"
    + " reaches, so its parcel is left out"
}

pub fn refused(message: Str) -> CommandResult {
  CommandResult { exit_code: 2, stderr: "{message}\n" }
}
