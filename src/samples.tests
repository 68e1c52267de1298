// Pieces of small designs, and summaries of how a design is routed, that several files' tests use.
import ./fit
import ./parse { parse }
import ./router { route }

// Each wire's name, with its channels or what stopped it.
pub fn outcome(text: Str) -> Text {
  harness = route(parse(text)).harness
  parts = harness.laid.flat_map(laid => laid.cable.wires.map(wire => match laid.placement {
    :routed(way) =>
      "{wire.name}={way.channels.map(id => harness.airframe.channels[id].name).join("+")}"
    :loose(obstacle) => "{wire.name}:{obstacle}"
  }))

  parts.join(" ")
}

pub const frame = """
  connector A pins 1 2 3
  connector B pins 1 2 3
  connector C pins 1 2 3
  junction hub
  channel a A hub 100
  channel b hub B 100

  """

// The motor wire's shortest way uses the only channel to C.
pub const shortcut = frame + """
  connector D pins 1
  junction side
  channel c C side 10
  channel narrow side hub 10
  channel cut A side 10
  wire motor A.1 B.1 noisy
  channel d D hub 10
  wire gyro C.1 D.1 sensitive
  """

// How many wires each channel has, and then each different warning.
pub fn crowding(text: Str) -> Text {
  routing = route(parse(text))
  var reasons = List<Text>()
  for _, wire in routing.loose_wires { reasons.push_unique(wire.reason) }
  if not routing.has_fewest_loose { reasons.push("cut short") }
  (fit.spaced_rows(fit.report(routing.harness)) + reasons).join("; ")
}

pub const plugs = "connector A pins 1\nconnector B pins 1\n"

// Wires from A to B, named by the prefix and a number.
pub fn like_wires(prefix: Str, count: Size, details: Str) -> Text {
  List.filled_by(count, n => "wire {prefix}{n} A.1 B.1 {details}\n").join("")
}
