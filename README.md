# harness

Routes a drone's wires through the channels of its airframe, keeps noisy wires away from sensitive ones, and draws the harness as an SVG. The drawing is a tree of bundles, thicker where they have more wires, with a pin table at every connector. Below it are a cutting list and a list of the bundles. A wire that can't be routed hangs loose under the tree, with a flag and no cutting length.

    stet build
    tmp/main examples/quad.harness -o tmp/quad.svg

With no file it reads standard input, and with no `-o` it prints the SVG. Each loose wire also gets a warning on standard error. It exits with 0 if it made a drawing, even one with loose wires, with 1 for a mistake in the design, with 2 for a wrong option or a file that it can't read, and with 3 if it can't write the drawing, or if that would replace a design.

## Writing a design

    title "One arm"
    connector FC  "Flight controller" pins BAT GND TX RX
    connector ESC "Motor controller"  pins BAT GND TX RX
    connector LED pins DIN
    junction root

    channel slot   FC   root 30
    channel inside root ESC  180
    channel clips  FC   ESC  240   # along the outside of the arm
    channel tail   root LED  90

    wire plus  FC.BAT ESC.BAT red   16awg noisy
    wire minus FC.GND ESC.GND black 16awg noisy
    wire tx    FC.TX  ESC.RX  green sensitive
    wire rx    ESC.TX FC.RX   yellow
    wire lamp  FC.TX  LED.DIN
    twist tx rx
    apart lamp from rx

Here `tx` is sensitive, so it takes the clips, and `rx` goes with it.

| Statement | Meaning |
|-|-|
| `connector NAME [LABEL] pins PIN...` | A place where wires end. No wire passes through it. |
| `junction NAME...` | Places where channels meet. |
| `channel NAME PLACE PLACE LENGTH` | Somewhere that wires may run, in either direction. |
| `wire NAME CONNECTOR.PIN CONNECTOR.PIN [DETAIL...]` | The details are a color, a gauge such as `22awg`, and `noisy` or `sensitive`. A noisy wire never shares a channel with a sensitive one, so mark motor wires `noisy`. |
| `twist WIRE WIRE...` | These wires are twisted together, and follow one route. |
| `apart WIRE... from WIRE...` | No wire before `from` shares a channel with one after it. |
| `title TEXT` | The drawing's heading. |
| `allowance LENGTH` | Added at each end of a wire. It's 10 unless given. |
| `slack PERCENT` | Added to the length of each route. It's 3 unless given. |
| `twist-slack PERCENT` | Added on top of the slack for twisted wires. It's 5 unless given. |

Lengths are whole millimeters. Declare a name before you use it, and begin a comment with `#`. Words are quoted as in a shell, so put quotes around one that has a space, an apostrophe or a backslash, or that begins with `#`. The colors are black, brown, red, orange, yellow, green, blue, violet, gray, white and pink.

## How routes are chosen

The router leaves as few wires loose as it can, and then uses as little wire as it can. That's a hard search. Parts of the design that meet at only one place, or not at all, are searched one at a time. In each, the search stops after a fixed number of steps, a fraction of a second, and keeps the best routes so far. If it stops before it's sure that no other routes leave fewer wires loose, the drawing and a warning say so. That's usual for a part of a hundred wires if dozens of them have to be loose.

A tangled design with 2,000 wires takes about a second, and one with 10,000 about six. One with a hundred hard parts takes half a minute.

## What's proved, and what's tested

The proofs run from the design as it was read to the text in the tables' cells. They don't cover the SVG itself, and they say nothing about a run that stops with a panic.

**Checked on every run,** by a check that's proved to let no breach through and to refuse nothing else:
- Incompatible wires never share a channel.
- A routed wire runs through an unbroken chain of channels between its own two connectors. It passes through no connector, and never uses a channel or a junction twice.

The search that proposes the routes isn't proved. A route that failed the check would stop the program before it drew anything. The check accepts any loose wire, so only tests say that a wire is routed when it can be.

**Proved:**
- Every wire is in the harness, routed or loose.
- Each channel that has wires is in exactly one bundle, and no empty channel is in any.
- A bundle is a chain of channels with the same wires all along it. It ends at connectors, or at junctions that wires reach by three channels or more.
- Each bundle's count equals the number of wires routed through each of its channels, and its row in the list of bundles has that number.
- A bundle counts as noisy, or as sensitive, just when it has such a wire. Coloring and listing it that way are only tested.
- A cutting length is the route with its slack and both allowances, rounded up by less than a millimeter. A loose wire has none, and every other wire has one.
- The cutting list has as many rows as there are wires. Each wire has a row with its name, and its cutting length or else a flag.
- A pin table is made for every connector, with its name as the title. Its rows are only tested.
- A `twist` or `apart` line marks every wire that it names. Grouping the wires into cables drops none, and puts those that are marked as one twist in one cable. The program holds only one route for a cable, so they can't part. That no other wire is marked or grouped with them is only tested.
- The drawing is saved only after a look at the file has found no design in it. Recognizing a design is only tested.

**Only tested:**
- The rest of reading a design: splitting it into lines and words, looking up names, reading `noisy` and `sensitive`, and that other kinds of line leave those marks alone.
- That the routes have the fewest loose wires and the least wire, against a model that tries every path on small random designs. Those have twists of two to four wires, and `apart` lines with up to three on a side.
- That no wire is loose while a way is open to it, however soon the search stops.
- That parts of a design that aren't joined are routed just as each would be alone.
- The finished picture. Tests read the SVG of random designs back into shapes, and compare them with the design and its routes:
  - each bundle joins the frames of its own two ends, with the right count, length, color and thickness;
  - the tables' cells are right, and under the right headings;
  - each loose wire hangs between its own two rows, with its own flag;
  - everything is on the page, and nothing covers a table or any text. That assumes a monospaced font of the usual width, since no test renders the SVG. A name with many symbols that the font lacks, such as ① or Ⅷ, can run into the next cell.
- The warnings on the sheet and on standard error, and the exit codes.
