// These tests run the real main on a simulated machine. Those in command/ do too, with a file for
// each of the program's rules.
import server/scenarios { run_command, start_command }
import ./command/running { Written, features }
import ./village

// The machine starts with the example's model as m.ili, and its transfer as t.itf.
pub fn with_tool(scene: fn()) {
  (ili, itf) = (village.model_text(), village.transfer_text())
  scenarios.run(main, autostart: false, files: [("m.ili", ili.bytes), ("t.itf", itf.bytes)], scene)
}

// The arc between 101 and 102 cuts off 625 asin(0.8) - 300 m², and the hole has 25π m².
test "the example, whose points are a millimetre to either side of an arc" with scenarios {
  with_tool(() => {
    result = run_command("m.ili t.itf")
    expect result.exit_code == 0 and result.stderr == ""
    expect features(result.stdout) == [
      Written { id: 11, number: "101", area: 1801.0197, rings: 2 },
      Written { id: 12, number: "102", area: 1320.4405, rings: 1 },
      Written { id: 13, number: "103", area: 78.5398, rings: 1 },
    ]

    expect run_command("m.ili t.itf --layer Liegenschaften") == result
    expect run_command("m.ili t.itf --epsg 2056").stdout.contains("EPSG::2056")
  })
}

test "a reader that goes away ends the tool with 141" with scenarios {
  with_tool(() => {
    process = start_command("m.ili t.itf")
    process.close_output()
    expect process.wait_for_exit(1m) == 141
  })
}
