// These tests run the real main on a simulated machine.
import unix { FakeStderr }
import server/scenarios { CommandResult, read_file, run_command, write_file }

pub const lamp = """
  connector BAT pins + -
  connector LED pins + -
  channel boom BAT LED 100
  wire plus BAT.+ LED.+ red
  wire minus BAT.- LED.- black

  """

pub fn with_tool(scene: fn()) {
  scenarios.run(main, autostart: false, files: [("lamp", lamp), ("bad", "\nwire")], scene)
}

test "each failure has its message and exit code" with scenarios {
  with_tool(() => {
    expect run_command("lamp").exit_code == 0
    expect run_command("bad") == CommandResult {
      exit_code: 1,
      stderr: "harness: line 2: expected: wire NAME CONNECTOR.PIN CONNECTOR.PIN [DETAIL...]\n",
    }

    expect run_command("x")
      == CommandResult { exit_code: 2, stderr: "harness: \"x\": no such file or folder\n" }
    expect run_command("--help").stdout.contains("usage")
  })
}

test "a loose wire gets a warning, and isn't a failure" with scenarios {
  with_tool(() => {
    result = run_command("", input: lamp + "connector FAN pins 1\nwire fan BAT.+ FAN.1")
    expect result.exit_code == 0
    expect result.stderr == "harness: fan is loose: no channels join its connectors\n"
  })
}

test "standard error names each loose wire, and says when the search was cut short"
    with Stderr = FakeStderr {} {
  design =
    parse.parse(lamp + "connector FAN pins 1\nwire a BAT.+ FAN.1\nwire b BAT.- FAN.1\ntwist a b")
  is_sure = each(true, false)
  warn_of_loose_wires(router.Routing { ..router.route(design), has_fewest_loose: is_sure })
  expect Stderr.bytes.utf8_lossy()
    == "harness: a is loose: no channels join its connectors\n"
      + "harness: b is loose: no channels join its connectors\n"
      + if is_sure {
        ""
      } else {
        "harness: the search was cut short, so other routes might leave fewer wires loose\n"
      }
}

test "the drawing is printed, or saved, but never over a design" with scenarios {
  with_tool(() => {
    printed = run_command("lamp").stdout
    expect printed.starts_with("<svg ") and printed.ends_with("</svg>\n")
    expect run_command("lamp -o lamp.svg") == CommandResult {}
    expect read_file("lamp.svg") == printed

    expect run_command("bad -o lamp.svg").exit_code == 1 and read_file("lamp.svg") == printed
    expect run_command("lamp -o ./lamp") == CommandResult {
      exit_code: 3,
      stderr: "harness: \"./lamp\" isn't a drawing or a report, so it wasn't replaced\n",
    }

    expect read_file("lamp") == lamp
    expect run_command("lamp -o nowhere/lamp.svg").exit_code == 3
  })
}

test "`--fit` gives text, with the drawing's warnings, exit codes and care for designs"
    with scenarios {
  with_tool(() => {
    report = "CHANNEL\tWIRES\tDIAMETER\tBORE\nboom\t2\t-\t-\n"
    expect run_command("--fit", input: lamp + "connector FAN pins 1\nwire fan BAT.+ FAN.1")
      == CommandResult {
        stdout: report,
        stderr: "harness: fan is loose: no channels join its connectors\n",
      }

    write_file("fit.txt", report.replace("boom", "old"))
    expect run_command("lamp --fit -o fit.txt") == CommandResult {}
      and read_file("fit.txt") == report
    expect run_command("lamp --fit -o lamp").exit_code == 3 and read_file("lamp") == lamp
    expect run_command("--fit", input: lamp + "channel tube BAT LED 100 bore 6") == CommandResult {
      exit_code: 1,
      stderr: "harness: line 4: `plus` needs a diameter, since a channel has a bore\n",
    }
  })
}

const receiver = """
  connector FC pins 5V GND TX RX LED
  connector RX pins 5V GND TX RX
  connector LED pins DIN
  junction rear tail
  channel deck FC rear 25
  channel bay rear tail 45
  channel top FC tail 110
  channel rx tail RX 25
  channel strip tail LED 30
  wire rx+ FC.5V RX.5V 0.8mm
  wire rx- FC.GND RX.GND 0.8mm
  wire rx-tx RX.TX FC.RX 0.8mm
  wire rx-rx FC.TX RX.RX 0.8mm
  wire led FC.LED LED.DIN 0.8mm

  """

// What a run of `--fit` prints when it succeeds. The rows have spaces for tabs.
pub data Report { rows: List<Text>, stderr: Text = "" }

pub fn run_fit(input: Str) -> Report {
  result = run_command("--fit", input)
  expect result.exit_code == 0
  Report { rows: fit.spaced_rows(result.stdout), stderr: result.stderr }
}

test "wires go where a `route` line sends them" with scenarios {
  with_tool(() => {
    expect run_fit(receiver + "route rx+ rx- rx-tx rx-rx via top rx\n") == Report {
      rows: ["deck 1 0.80 -", "bay 1 0.80 -", "top 4 2.00 -", "rx 4 2.00 -", "strip 1 0.80 -"],
    }

    expect run_fit("""
      connector A pins 1 2 3
      connector B pins 1 2 3
      channel short A B 50
      channel via A B 80
      wire via A.1 B.1
      wire p A.2 B.2
      wire q A.3 B.3
      route via p via via
      """)
      == Report { rows: ["short 1 - -", "via 2 - -"] }
  })
}

test "the other wires get the room that a wire routed by hand leaves" with scenarios {
  with_tool(() => {
    expect run_fit("""
      connector FC pins 1 2 3 4 5
      connector ESC pins 1 2 3 4 5
      channel slot FC ESC 30 bore 3
      channel round FC ESC 100
      wire power FC.1 ESC.1 2mm
      route power via slot
      wire s1 FC.2 ESC.2 1mm
      wire s2 FC.3 ESC.3 1mm
      wire s3 FC.4 ESC.4 1mm
      wire s4 FC.5 ESC.5 1mm
      """)
      == Report { rows: ["slot 2 3.00 3.00", "round 3 2.17 -"] }

    warnings = ["tx", "rx"].map(wire => "harness: {wire} is loose: no room: tube needs 3.07 mm\n")
    expect run_fit("""
      connector FC pins 9V TX RX
      connector GPS pins 9V TX RX
      junction foot
      channel deck FC foot 40
      channel tube foot GPS 140 bore 2.5
      wire tx FC.TX GPS.RX 1mm
      wire rx GPS.TX FC.RX 1mm
      wire power FC.9V GPS.9V 2mm
      route power via tube deck
      """)
      == Report { rows: ["deck 1 2.00 -", "tube 1 2.00 2.50"], stderr: warnings.join("") }
  })
}

test "a wrong route is a mistake at its line, and nothing is printed" with scenarios {
  through_esc = """
    connector FC pins S
    connector ESC pins S
    connector LED pins DIN
    channel stack FC ESC 25
    channel arm ESC LED 120
    channel clips FC LED 200
    wire lamp FC.S LED.DIN
    route lamp via stack arm
    """
  (input, message) = each(
    (
      receiver + "route rx+ via bay deck rx",
      "15: `rx+` can't take this route: `bay` reaches neither of its connectors",
    ),
    (
      receiver + "route rx+ led via top rx",
      "15: `led` can't take this route: it ends at `RX`, and not at `LED`",
    ),
    (receiver + "route rx+ rx- via top rx\nroute rx- via top rx", "16: `rx-` already has a route"),
    (through_esc, "8: `lamp` can't take this route: it passes through the connector `ESC`"),
  )
  with_tool(() => {
    expect run_command("--fit", input)
      == CommandResult { exit_code: 1, stderr: "harness: line {message}\n" }
  })
}

test "a gauge that's written as `#22` doesn't hide `sensitive`" with scenarios {
  with_tool(() => {
    expect run_command("--fit", input: """
      connector A pins 1 2 3 4
      connector B pins 1 2 3 4
      channel slot A B 10
      channel round A B 50
      wire s A.1 B.1 #22 sensitive
      wire m A.2 B.2 noisy
      """)
      == CommandResult {
        exit_code: 1,
        stderr: "harness: line 5: `#` and a digit would begin a comment: "
          + "write a gauge as `22awg`, use quotes, or put a space after the `#`\n",
      }
  })
}

pub const three_pins = "connector A pins 1 2 3\nconnector B pins 1 2 3\n"
pub const short_and_round = three_pins + "channel short A B 50\nchannel round A B 80\n"

test "the smaller group of an `apart` line takes the longer way" with scenarios {
  with_tool(() => {
    input = short_and_round + """
      wire scl A.1 B.1
      wire sda A.2 B.2
      wire m1 A.3 B.1
      wire m2 A.3 B.2
      wire m3 A.3 B.3
      wire lamp A.1 B.3
      apart m1 m2 m3 from scl sda
      """
    expect run_fit(input) == Report { rows: ["short 4 - -", "round 2 - -"] }
  })
}

test "a design with a byte-order mark and CR LF keeps its noisy wires apart" with scenarios {
  with_tool(() => {
    design = three_pins + """
      channel arm A B 50
      wire hall A.1 B.1 sensitive
      wire m1 A.2 B.2 noisy
      wire m2 A.3 B.3 noisy

      """
    warning = "harness: hall is loose: every way to its connector carries an incompatible wire\n"
    expect run_fit("\u{feff}" + design.replace("\n", "\r\n"))
      == Report { rows: ["arm 2 - -"], stderr: warning }
  })
}

test "a jumper and a wire with no channels take up no room in a bore" with scenarios {
  with_tool(() => {
    input = three_pins + """
      connector LED pins DIN
      channel tube A B 50 bore 2
      wire boot A.1 A.2
      wire power A.3 B.3 2mm
      wire lamp A.1 LED.DIN 0.8mm
      """
    warning = "harness: lamp is loose: no channels join its connectors\n"
    expect run_fit(input) == Report { rows: ["tube 1 2.00 2.00"], stderr: warning }
  })
}

test "`--fit` prints nothing for a design with a lone CR, or one that's missing" with scenarios {
  with_tool(() => {
    input = three_pins
      + "channel arm A B 50\nwire p A.1 B.1\nwire q A.2 B.2\n# keep q clean\rapart p from q\n"
    expect run_command("--fit", input) == CommandResult {
      exit_code: 1,
      stderr: "harness: line 6: there's a carriage return in the middle of the line\n",
    }

    expect run_command("missing.harness --fit") == CommandResult {
      exit_code: 2,
      stderr: "harness: \"missing.harness\": no such file or folder\n",
    }
  })
}
