import ./findings { Shape }
import ./geometry/assembly
import ./geometry/shapes { arc, at, linework_of, path, square, straight }

fn written(lines: [Segment], properties: List<(Text, Value)>, epsg: Int?) -> Text {
  areas = assembly.assemble(linework_of(lines), 0, 0).areas.all
  area = areas.max_by(it => it.size()) else panic("expected an area")
  var output = List<u8>()
  write(
    [Feature { layer: "T.U.A", id: "7", shape: Shape { area }, properties }],
    epsg,
    bytes => output.extend(bytes),
  )
  output.utf8_lossy()
}

test "a shell runs counterclockwise, and a hole runs clockwise" {
  expect written(square(0, 0, 9) + path([(1, 1), (3, 1), (1, 2), (1, 1)]), [], none)
    == `{"type":"FeatureCollection","features":[`
      + "\n"
      + `{"type":"Feature","properties":{"_layer":"T.U.A","_id":"7","_area":80.0000},`
      + `"geometry":{"type":"Polygon","coordinates":`
      + `[[[0,0],[9,0],[9,9],[0,9],[0,0]],[[1,1],[1,2],[3,1],[1,1]]]},`
      + `"curves":"CURVEPOLYGON(COMPOUNDCURVE((0 0,9 0),(9 0,9 9),(9 9,0 9),(0 9,0 0)),`
      + `COMPOUNDCURVE((1 1,1 2),(1 2,3 1),(3 1,1 1)))"}`
      + "\n]}\n"
}

test "arcs, values and the coordinate system are written as they were given" {
  properties: List<(Text, Value)> = [
    ("A", :text("\"ü\"")),
    ("B", :undefined),
    ("C", :number("1.50")),
    ("D", :position(at(1, 2), "3.0")),
  ]

  text = written([arc(-5, 0, 3, 4, 5, 0), straight(5, 0, -5, 0)], properties, 2056)
  expect text.contains(`"_area":39.2699,"A":"\"ü\"","B":null,"C":1.50,"D":[1,2,3.0]}`)
  expect text.contains("CURVEPOLYGON(COMPOUNDCURVE((-5 0,5 0),CIRCULARSTRING(5 0,3 4,-5 0)))")
  expect json.parse(text).at("crs").at("properties").at("name").text()
    == "urn:ogc:def:crs:EPSG::2056"
}
