import ./parse { parse }
import ./router
import ./sketch { decimal }
import ./specimen { sized_specimen }

// The rows below a report's heading, with spaces for tabs, so that tests can spell them out.
pub fn spaced_rows(text: Str) -> List<Text> {
  expect text.starts_with("CHANNEL\tWIRES\tDIAMETER\tBORE\n") and text.ends_with("\n")
  expect not text.has(' ') and not text.has('\r')
  text.lines()[1..].map(line => line.replace("\t", " "))
}

fn rows_for(text: Str) -> List<Text> { spaced_rows(report(router.route(parse(text)).harness)) }

test "every channel has a line, even an empty one" {
  expect rows_for("""
    diameter 20awg 1.8
    diameter 30awg 0.8mm
    connector ESC pins B+ B- A B C
    connector BAT pins + -
    connector M pins A B C
    connector FC pins 5V GND VID CAM BOOT
    connector CAM pins 5V GND VID
    connector VTX pins VID
    channel lead BAT ESC 70 bore 9
    channel arm ESC M 125 bore 3.9mm
    channel nose FC CAM 65
    channel tail FC VTX 90 bore 1.13
    channel spare FC ESC 25 bore 4
    wire bat+ BAT.+ ESC.B+ 12awg
    wire bat- BAT.- ESC.B- 12awg
    wire a ESC.A M.A 20awg
    wire b ESC.B M.B 20awg
    wire c ESC.C M.C 20awg
    wire cam+ FC.5V CAM.5V 30awg
    wire cam- FC.GND CAM.GND 30awg
    wire video CAM.VID FC.CAM 30awg
    wire coax FC.VID VTX.VID 30awg 1.13mm
    wire boot FC.BOOT FC.GND
    twist cam- video
    diameter 12awg 4.5
    """)
    == [
      "lead 2 9.00 9.00", "arm 3 3.90 3.90", "nose 3 2.40 -", "tail 1 1.13 1.13",
      "spare 0 0.00 4.00",
    ]
}

test "a channel's diameter is unknown if one of its wires has none" {
  expect rows_for("""
    connector A pins 1 2 3
    connector B pins 1 2
    connector C pins 1
    junction hub
    channel trunk A hub 50
    channel left hub B 50
    channel right hub C 50
    wire p A.1 B.1 1.5mm
    wire q A.2 B.2 0.5mm
    wire r A.3 C.1 22awg
    """)
    == ["trunk 3 - -", "left 2 2.00 -", "right 1 - -"]
}

test "the report is of the same routes as the drawing" (seed: Int) {
  specimen = sized_specimen(seed)
  sketch = specimen.sketch
  expect rows_for(sketch.text()) == List.filled_by(sketch.links.size, link => {
    wires = specimen.wires_in(link)
    sizes = [sketch.diameter_of(wires), sketch.links[link].bore]
    "c{link} {wires.size} {sizes.map(size => size.map(known => decimal(known)) else "-").join(" ")}"
  })
}
