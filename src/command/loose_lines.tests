// A line that leads nowhere costs the parcel that it's in, and changes no other.
import server/scenarios
import /src/deliveries { box }
import /src/main { with_tool }
import ./running { left_out, outcome, run_parcels }
import ./samples { field, pond }

const next_field = "STPT 30 0;LIPT 60 0;LIPT 60 30;LIPT 30 30"

// Each of these is a square of 1600 m², once its gap is closed.
const closed_plot: Text = box(0, 0, 40, 40)
const open_plot = "STPT 0 0;LIPT 0 40;LIPT 40 40;LIPT 40 0;LIPT 0.001 0"
const wide_open_plot = "STPT 0 0;LIPT 0 40;LIPT 40 40;LIPT 40 0;LIPT 0.002 0"

// What's written beside these loose lines, which have to be reported.
fn with_loose(plot: Text, loose: [Text]) -> List<(Int, F64)> {
  (written, told) = outcome(run_parcels([plot] + loose, ["20 20"]))
  expect told.any(report => report.ends_with("without meeting another"))
  written
}

test "a hole whose ring has a gap isn't given the land around it" with scenarios {
  with_tool(() => {
    (written, told) = outcome(run_parcels([field, "{pond}.003", next_field], ["15 15", "45 15"]))
    expect written == [(1, 900.0)]
    expect told == [
      "17: this boundary ends at (10 10) without meeting another",
      "20: this boundary ends at (10 10.003) without meeting another",
      left_out(30, 0, "15 15"),
    ]
  })
}

test "a stub costs the parcel that it's in, and none that it touches from outside" with scenarios {
  stubs: List<Text> = ["STPT 30 0;LIPT 25 5", "STPT 60 30;LIPT 65 35"]
  with_tool(() => {
    (written, told) = outcome(run_parcels(stubs + [field, next_field], ["15 15", "45 15"]))
    expect written == [(1, 900.0)]
    expect told == [
      "10: this boundary ends at (25 5) without meeting another",
      "14: this boundary ends at (65 35) without meeting another",
      left_out(31, 0, "15 15"),
    ]
  })
}

test "a line from a parcel's edge to its hole costs just that parcel" with scenarios {
  lines: List<Text> = [field, pond, next_field, "STPT 30 0;LIPT 20 10"]
  with_tool(() => {
    (written, told) = outcome(run_parcels(lines, ["5 5", "15 15", "45 15"]))
    expect written == [(1, 100.0), (2, 900.0)]
    expect told == ["30: this boundary has the same area on both sides", left_out(34, 0, "5 5")]
  })
}

test "a stub in a hole doesn't cost the parcel around the hole" with scenarios {
  with_tool(() => {
    (written, told) = outcome(run_parcels([field, pond, "STPT 10 10;LIPT 12 12"], ["5 5", "15 15"]))
    expect written == [(0, 800.0)]
    expect told
      == ["24: this boundary ends at (12 12) without meeting another", left_out(29, 1, "15 15")]
  })
}

test "a loose line beside a corner neither costs nor changes the parcel" with scenarios {
  with_tool(() => {
    for plot in [closed_plot, open_plot, wide_open_plot] {
      for loose in [
        "STPT -10 0;LIPT -0.002 0",
        "STPT -10 5;LIPT -0.002 0;LIPT -10 -5",
        "STPT -10 5;LIPT -0.001 0;LIPT -10 -5",
        "STPT -10 0;LIPT -0.002 0;LIPT -0.001 0.001;LIPT -0.001 0",
      ] {
        expect with_loose(plot, [loose]) == [(0, 1600.0)]
      }
    }

    in_pieces: List<Text> = ["STPT -10 0;LIPT -0.002 0", "STPT -10.001 0;LIPT -20 0"]
    expect with_loose(open_plot, in_pieces) == [(0, 1600.0)]
  })
}

test "a loose line that bends beside two corners doesn't become the parcel's side" with scenarios {
  corners = ["0 0", "40 0", "40 40", "0 40", "0 0"]
  sides = List.filled_by(4, i => "STPT {corners[i]};LIPT {corners[i + 1]}")
  with_tool(() => {
    for start in ["STPT -10 -5;LIPT -0.001 0", "STPT -0.001 0"] {
      loose = "{start};LIPT -0.001 40;LIPT -10 45"
      expect with_loose(sides[0], sides[1..] + [loose]) == [(0, 1600.0)]
      expect with_loose(open_plot, [loose]) == [(0, 1600.0)]
    }
  })
}

test "a ring is closed although its line starts with a loose piece" with scenarios {
  plot = open_plot.replace("STPT", "STPT -9 0;LIPT")
  with_tool(() => {
    expect with_loose(plot, []) == [(0, 1600.0)]
    expect with_loose(plot, ["STPT 0.001 0;LIPT 5 -9"]) == [(0, 1600.0)]
  })
}

test "loose lines at the ends of a gap don't make it a neck" with scenarios {
  stubs: List<Text> = ["STPT 0 0;LIPT -9 0", "STPT 0.001 0;LIPT 0 -9", "STPT 0.001 0;LIPT 5 -9"]
  with_tool(() => { expect with_loose(open_plot, stubs) == [(0, 1600.0)] })
}

test "a loose line in a parcel costs it, unless it only overshoots a corner" with scenarios {
  with_tool(() => {
    expect with_loose(open_plot, ["STPT 9 9;LIPT 0.001 0.001"]) == []
    expect with_loose(open_plot, ["STPT -9 -5;LIPT 0.001 0.001"]) == [(0, 1600.0)]
  })
}

test "a loose line doesn't close a gap that's too wide" with scenarios {
  plot = open_plot.replace("0.001", "0.003")
  with_tool(() => {
    expect with_loose(plot, ["STPT -5 -9;LIPT 0.0015 0;LIPT 5 -9"]) == []
  })
}

test "a loose end doesn't come to a corner if that would cost the parcel" with scenarios {
  with_tool(() => {
    // The first two would run along the south side and into it. The others have a fault.
    for loose in [
      "STPT 0 -0.001;LIPT 50 0",
      "STPT 0 -0.001;LIPT 100 0.001",
      "STPT -0.001 0;LIPT -10 0;LIPT -5 5;LIPT -5 -5;LIPT -5 -9",
      "STPT -0.001 0;ARCP -9 0;LIPT -0.001 0",
    ] {
      (written, told) = outcome(run_parcels([closed_plot, loose], ["20 20"]))
      expect written == [(0, 1600.0)] and told != []
    }
  })
}

test "a loose arc that can't follow a corner stays behind" with scenarios {
  plot = open_plot.replace("0.001 0", "0.001 -0.001")
  with_tool(() => {
    expect with_loose(plot, ["STPT 0.001 -0.001;ARCP 0.001 -0.011;LIPT 0.002 -20"]) == [(0, 1600.0)]
  })
}

test "an end stays put where a loose line runs on through it, and the gap is still closed"
    with scenarios {
  with_tool(() => {
    expect with_loose(open_plot, ["STPT -5 -9;LIPT 0.001 0;LIPT 5 -9"]) == [(0, 1599.98)]
  })
}

test "a loose line that touches the middle of a side counts as crossing it" with scenarios {
  with_tool(() => {
    (written, told) = outcome(run_parcels([closed_plot, "STPT -10 20;LIPT 0 20"], ["20 20"]))
    expect written == [] and told.any(report => report.contains("runs into"))
    expect with_loose(closed_plot, ["STPT -10 20;LIPT -0.001 20"]) == [(0, 1600.0)]
  })
}
