// Which reason a loose wire gets. The figures in `no room` have their own tests, in drilling.tests.
import server/scenarios
import ./main { Report, run_fit, short_and_round, three_pins, with_tool }
import ./parse { parse }
import ./reasons_model { expect_true_reasons }
import ./router
import ./sketch { disjointed, medium, random_sketch }

test "with routes by hand, the sheet says truly what stops each loose wire" (seed: Int) {
  expect_true_reasons(random_sketch(seed, medium).with_bores(seed).with_routes(seed))
}

test "the sheet says truly whether channels join a loose wire's connectors" (seed: Int) {
  expect_true_reasons(random_sketch(seed, disjointed))
}

test "the sketches have wires that were routed by hand, laid and loose for each reason" {
  var counts = Map<Text, Int>()
  for seed in 0..300 {
    design = parse(random_sketch(seed, medium).with_bores(seed).with_routes(seed).text())
    for laid in router.route(design, step_limit: 0).harness.laid {
      if laid.cable.hand_route() is none { continue }
      counts.increment(if laid.placement is :loose(why) { "{why}".cut('(').0 } else { "laid" })
    }
  }

  expect counts.size == 6 and counts.all((_, count) => count >= 5)
}

test "connectors that are joined by way of another aren't said to have no channels" with scenarios {
  with_tool(() => {
    expect run_fit("""
        #1 arm
      connector FC pins "#22"
      connector ESC pins S # 22
      connector LED pins DIN # see #22
      channel stack FC ESC 25 #short
      channel arm ESC LED 120
      wire lamp "FC.#22" LED.DIN
      """)
      == Report {
        rows: ["stack 0 0.00 -", "arm 0 0.00 -"],
        stderr: "harness: lamp is loose: every way passes through another connector\n",
      }
  })
}

test "a route that meets an incompatible wire is told where, in the order declared" with scenarios {
  with_tool(() => {
    input = three_pins + """
      junction root
      channel slot A root 30
      channel inside root B 180
      channel clips A B 240
      wire m A.1 B.1 2mm noisy
      wire s A.2 B.2 0.8mm sensitive
      route s via slot inside
      route m via inside slot
      """
    warning = "harness: m is loose: its route has an incompatible wire in slot, inside\n"
    expect run_fit(input)
      == Report { rows: ["slot 1 0.80 -", "inside 1 0.80 -", "clips 0 0.00 -"], stderr: warning }
  })
}

test "both wires of a twist with two routes get a warning" with scenarios {
  with_tool(() => {
    input = short_and_round + """
      wire tx A.1 B.1
      wire rx B.2 A.2
      wire lamp A.3 B.3
      twist tx rx
      route tx via short
      route rx via round
      """
    reason = "twisted with a wire that has another route"
    warnings = ["tx", "rx"].map(wire => "harness: {wire} is loose: {reason}\n")
    expect run_fit(input)
      == Report { rows: ["short 1 - -", "round 0 0.00 -"], stderr: warnings.join("") }
  })
}

test "both wires of a twist that an `apart` line parts get a warning" with scenarios {
  with_tool(() => {
    input = short_and_round + "wire p A.1 B.1\nwire q A.2 B.2\ntwist p q\napart p from q\n"
    reason = "its twist holds incompatible wires"
    warnings = ["p", "q"].map(wire => "harness: {wire} is loose: {reason}\n")
    expect run_fit(input)
      == Report { rows: ["short 0 0.00 -", "round 0 0.00 -"], stderr: warnings.join("") }
  })
}
