// itf-parcels MODEL TRANSFER
//
// Reads the two files, writes the features to standard output, and reports on standard error.
import cli
import io
import system
import ./geojson
import ./geometry/plane { Length }
import ./interlis/model { Model }
import ./interlis/transfer
import ./layers { Layer, layers_of }
import ./numbers
import ./omissions { omissions }
import ./remark { Remark }
import ./survey { survey }

// Assembles the parcels and surfaces of an INTERLIS 1 transfer, and writes them as GeoJSON.
data Options {
  model: cli.File,            // the model, an .ili file
  transfer: cli.File,         // the data, an .itf file
  layers: List<Text>,         // assemble only this Topic, Topic.Table or Topic.Table.Attribute
  tolerance: Text = "0.002",  // how far a line's end may move to join another
  epsg: EpsgCode?,            // the coordinate system to name in the output, such as 2056 for LV95
  line_attributes: Bool,      // write the LINEATTR values of each straight and arc
}

type EpsgCode = Int where it > 0

Options is cli.Cli {
  model as "MODEL",
  transfer as "TRANSFER",
  layers as "--layer NAME",
  tolerance as "--tolerance METRES",
  epsg as "--epsg CODE"
}

table Exit     | code: u8 {
  complete     | 0
  has_problems | 1
  refused      | 2
  output_lost  | 3
}

// Ends the run early, with a line for standard error.
data Stop { exit: Exit, message: Text }

fn refusal(message: Str) -> Stop { Stop { exit: :refused, message: "itf-parcels: {message}" } }

fn located(file: cli.File, remark: Remark) -> Text {
  "{file.text()}:{remark.line}: {remark.message}"
}

fn tell(message: Str) { Log.line("{system.unquoted_line(message)}") }

// Most INTERLIS 1 files are in Latin-1, and it's very rare for such text to be valid UTF-8 too.
fn read_text(file: cli.File) -> Text {
  bytes = io.read(file.path()) catch e { fail refusal("{e}") }
  if bytes.utf8() is some(text) { text } else { Text.from_latin1(bytes) }
}

fn chosen_layers(declared: Model, names: [Text], with_line_attributes: Bool) -> List<Layer> {
  layers = layers_of(declared, with_line_attributes)
  if layers.is_empty() {
    fail refusal("the model has no AREA or SURFACE attribute, so there's nothing to assemble")
  }

  if names.is_empty() { return layers }
  if names.first_where(name => not layers.any(layer => layer.is_named(name))) is some(name) {
    fail refusal("there's no layer {name}, only {layers.map(layer => layer.name).join(", ")}")
  }

  layers.filter(layer => names.any(name => layer.is_named(name)))
}

fn run(options: Options) -> Exit {
  // What's written is the survey's features, and each of its problems has been told by then.
  claim before geojson.write(written, _, _) {
    last survey returned surveyed
      and identical(written, surveyed.features)
      and every problem in surveyed.problems {
        any tell(message) returned _ { message == located(options.transfer, problem) }
      }
  }

  // The exit code is 0 only if the features were written and there was no problem.
  claim if succeeds {
    geojson.write returned _
      and last survey returned surveyed
      and (result == :complete) == surveyed.problems.is_empty()
  }

  // Whatever is told once the features are assembled is a problem, so it can't end in exit code 0.
  claim before tell(_) {
    survey never called or (last survey returned surveyed and not surveyed.problems.is_empty())
  }

  tolerance: Length = numbers.parse_length(options.tolerance)
    else fail refusal("--tolerance needs a length in metres, such as 0.002")
  declared = model.read_model(read_text(options.model)) catch Remark(remark) {
    fail Stop { exit: :refused, message: located(options.model, remark) }
  }

  for remark in declared.skipped { tell(located(options.model, remark)) }
  layers = chosen_layers(declared, options.layers, options.line_attributes)
  baskets = transfer.read_transfer(
    read_text(options.transfer),
    declared,
    options.line_attributes,
  ) catch Remark(remark) {
    fail Stop { exit: :refused, message: located(options.transfer, remark) }
  }

  for remark in omissions(baskets, layers) { tell(located(options.model, remark)) }
  found = survey(baskets, layers, tolerance)
  for problem in found.problems { tell(located(options.transfer, problem)) }
  io.with_stdout(add => geojson.write(found.features, options.epsg, add)) catch e {
    fail Stop { exit: :output_lost, message: "itf-parcels: the output is incomplete: {e}" }
  }

  if found.problems.is_empty() { :complete } else { :has_problems }
}

fn main() -> u8 {
  options = cli.read<Options>("itf-parcels") catch e { return cli.report(e) }
  exit = run(options) catch stop {
    tell(stop.message)
    stop.exit
  }

  exit.code
}
