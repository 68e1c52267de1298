// These tests run the real main on a simulated machine. Devices, pipes, links and the standard
// streams are tried on the built program, in test/run.sh.
import random
import server/scenarios { CommandResult, read_file, read_file_bytes, run_command, write_file }
import ./main { lamp, with_tool }
import ./sketch { Scale, random_sketch }

test "no run replaces a design, whichever design it draws and however it gets it" (seed: Int)
    with scenarios {
  design = random_sketch(seed, Scale { connectors: 3, junctions: 2, links: 4, leads: 3 }).text()
  runs: List<(Text, Text)> = [
    ("mine", ""),
    ("lamp", ""),
    ("", design),
    ("", design.replace("noisy", "")),
    ("", ""),
  ]
  with_tool(() => {
    write_file("mine", design)
    for (file, input) in runs {
      expect run_command("{file} -o mine", input).exit_code == 3
      expect read_file("mine") == design
    }
  })
}

const one_wire = "connector A pins 1\nconnector B pins 1\nchannel slot A B 10\nwire w A.1 B.1\n"

test "a design with a wrong `route` line isn't replaced" with scenarios {
  with_tool(() => {
    draft = one_wire + "route w via riser\n"
    write_file("good.harness", one_wire)
    write_file("draft", draft)
    result = run_command("good.harness -o draft")
    expect result.exit_code == 3 and result.stdout == "" and result.stderr.contains("draft")
    expect read_file("draft") == draft
    expect run_command("draft --fit") == CommandResult {
      exit_code: 1,
      stderr: "harness: line 5: no channel above is named `riser`\n",
    }
  })
}

type Encoding = utf8 | utf8_with_mark | latin1 | utf16_le | utf16_be

// The text has only characters that Latin-1 has.
fn encoded(text: Str, encoding: Encoding) -> List<u8> {
  codes = text.char_list().map(c => u8(Int(c)))
  match encoding {
    :utf8 => copy text.bytes
    :utf8_with_mark => concat(["\u{feff}", text])
    :latin1 => codes
    :utf16_le => [0xff, 0xfe] + codes.flat_map(code => [code, 0])
    :utf16_be => [0xfe, 0xff] + codes.flat_map(code => [0, code])
  }
}

test "no design is replaced, whatever its mistakes or its encoding" (seed: Int) with scenarios {
  var rng = random.new(seed)
  var design = random_sketch(seed, Scale { connectors: 3, junctions: 2, links: 4, leads: 3 }).text()
  slips: List<Text> = ["x", " ", "\"", "\r", "\u{0}", "\nroute w0 via riser\n", "\n<svg "]
  for _ in 0..rng.below(3) {
    design.insert(rng.below(design.size), slips[rng.below(slips.size)])
  }

  openings: List<Text> = ["", "\n \n", "# Ø 4\n", "# <svg\n", "# CHANNEL\tWIRES\tDIAMETER\tBORE\n"]
  design.insert(0, openings[rng.below(openings.size)])
  with_tool(() => {
    for encoding in Encoding.all {
      write_file("mine", encoded(design, encoding))
      for command in ["lamp -o mine", "lamp --fit -o mine"] {
        expect run_command(command).exit_code == 3
        expect read_file_bytes("mine") == encoded(design, encoding)
      }
    }
  })
}

test "a blank file, a drawing or a report is replaced, by a drawing or a report" with scenarios {
  with_tool(() => {
    texts: List<Text> = [
      "",
      "\n",
      "\u{feff} \t\r\n",
      run_command("lamp").stdout,
      "CHANNEL\tWIRES\tDIAMETER\tBORE\nold\t1\t-\t-\n",
      "CHANNEL\tWIRES\tDIAMETER\tBORE\r\n",
      "CHANNEL\tWIRES\tDIAMETER\tBORE",
    ]
    options = each("", "--fit")
    printed = run_command("lamp {options}").stdout
    for contents in texts.map(text => copy text.bytes) + [encoded("<svg>Ø", :latin1)] {
      write_file("last", contents)
      expect run_command("{options} -o last", input: lamp) == CommandResult {}
      expect read_file("last") == printed
    }
  })
}

test "a file that isn't blank, a drawing or a report is left as it is, and is named"
    with scenarios {
  texts: List<Text> = [
    "to do",
    "ÿ\u{0}",
    "<sv",
    " <svg>",
    "<?xml version='1.0'?><svg>",
    "CHANNEL slot A B 10\n",
    "CHANNEL\tWIRES\tDIAMETER\tBORE\tNOTES\n",
    "\nCHANNEL\tWIRES\tDIAMETER\tBORE\n",
  ]
  with_tool(() => {
    for text in texts {
      write_file("other.svg", encoded(text, :latin1))
      expect run_command("lamp -o other.svg") == CommandResult {
        exit_code: 3,
        stderr: "harness: \"other.svg\" isn't a drawing or a report, so it wasn't replaced\n",
      }

      expect read_file_bytes("other.svg") == encoded(text, :latin1)
    }
  })
}
