# harness

This program draws a drone's wiring harness. You list the wires between the connectors' pins, and the channels in the airframe where they may run. It routes each wire, keeps noisy wires away from sensitive ones, sees that they fit, and tells you how long to cut them.

## An example

This design is in examples/arm.harness. Its lengths, diameters and bores are in millimeters.

    title "One arm"
    connector FC  "Flight controller" pins BAT GND TX RX
    connector ESC "Motor controller"  pins BAT GND TX RX
    junction root

    channel slot   FC   root 30  bore 5
    channel inside root ESC  180 bore 6
    channel clips  FC   ESC  240   # along the outside of the arm

    wire plus  FC.BAT ESC.BAT red    2.4mm noisy
    wire minus FC.GND ESC.GND black  2.4mm noisy
    wire tx    FC.TX  ESC.RX  green  0.8mm sensitive
    wire rx    ESC.TX FC.RX   yellow 0.8mm
    twist tx rx

These commands build the program and draw the design:

    stet build
    tmp/main examples/arm.harness -o tmp/arm.svg

Open tmp/arm.svg in a browser. The drawing is a tree of bundles, thicker where they have more wires, with a pin table at every connector. Below it are a cutting list and a list of the bundles. The two noisy wires run inside the arm. `tx` is sensitive, so it takes the clips, and `rx` goes with it.

To see how full each channel is, ask for a report in place of the drawing:

    tmp/main examples/arm.harness --fit

That prints:

    CHANNEL	WIRES	DIAMETER	BORE
    slot	2	4.80	5.00
    inside	2	4.80	6.00
    clips	2	1.60	-

There's a whole quadcopter in examples/quad.harness. Its tail lamp has been given no channel, to show what a loose wire looks like, so expect the warning `lamp is loose` when you draw it.

## Writing a design

A design has one statement on each line. Declare a name before you use it, and begin a comment with `#`. Lengths are whole millimeters.

| Statement | Meaning |
|-|-|
| `connector NAME [LABEL] pins PIN...` | A place where wires end. No wire passes through it. |
| `junction NAME...` | Places where channels meet. |
| `channel NAME PLACE PLACE LENGTH [bore SIZE]` | Somewhere that wires may run, in either direction. With no bore, it holds anything. |
| `wire NAME CONNECTOR.PIN CONNECTOR.PIN [DETAIL...]` | The details are a color, a gauge such as `22awg`, an outside diameter such as `1.13mm`, and `noisy` or `sensitive`. A noisy wire never shares a channel with a sensitive one, so mark motor wires `noisy`. |
| `diameter GAUGE SIZE` | The outside diameter of every wire of that gauge that has none of its own. It may stand anywhere, once for each gauge. |
| `twist WIRE WIRE...` | These wires are twisted together, and follow one route. |
| `apart WIRE... from WIRE...` | No wire before `from` shares a channel with one after it. |
| `route WIRE... via CHANNEL...` | Each of these wires runs through exactly these channels, even if there's a shorter way. |
| `title TEXT` | The drawing's heading. |
| `allowance LENGTH` | Added at each end of a wire. It's 10 unless given. |
| `slack PERCENT` | Added to the length of each route. It's 3 unless given. |
| `twist-slack PERCENT` | Added on top of the slack for twisted wires. It's 5 unless given. |

The colors are black, brown, red, orange, yellow, green, blue, violet, gray, white and pink.

A wire between two pins of one connector is a jumper. It uses no channel, and its length is just its two allowances, however far apart its pins are. If any channel has a bore, every wire but a jumper needs a diameter.

## When a wire is loose

A wire that can't be routed hangs loose under the tree, with a flag and no cutting length. The cutting list and a warning on standard error give the first of these reasons that applies. The wires of a twist are loose together.

| Reason | What to do |
|-|-|
| `twisted with a wire that joins other connectors` | Wires are twisted for their whole length. Correct the wire's ends, or take it out of the `twist` line. |
| `its twist holds incompatible wires` | The twist has a noisy wire and a sensitive one, or two that an `apart` line parts. Split the twist, or remove the mark or the `apart` line. |
| `twisted with a wire that has another route` | Give the wires of the twist the same route, or name just one of them in a `route` line. |
| `no channels join its connectors` | Add the missing channel. |
| `every way passes through another connector` | Wires pass only through junctions. Add a channel that goes around that connector, or have its channels meet at a junction beside it. |
| `its route has an incompatible wire in slot, inside` | A wire that you routed earlier is in those channels. Change or remove one of the two routes, or put the one that matters more on an earlier line. |
| `every way to its connector carries an incompatible wire` | Only the router's wires get this reason. Add a channel, so that the wires that have to stay apart can each have a way. Or route this wire by hand, and the router's other wires will make way for it. |
| `no room: tube needs 3.97 mm, deck needs 3.97 mm` | The wire has a way with no incompatible wire, but doesn't fit there, alone or with the others. Drill those channels out to those figures and change their bores, or use thinner wire, or add a channel. "The `no room` figures" below has the limits. |

You may also be warned that `the search was cut short, so other routes might leave fewer wires loose`. That's usual for a hundred wires if dozens of them have to be loose, but a few `apart` lines can bring it on with only 14, as in examples/tangle.harness. No option makes the search longer, but another order of the `wire` lines may then leave fewer wires loose.

## The fine print

### The command

With no file the program reads standard input, and with no `-o` it prints the drawing or the report. The report is of the same routes as the drawing. It has a line for every channel in the order declared, with tabs between the fields, and `-` for an unknown diameter or a missing bore.

`-o` replaces a file only if it's empty or blank, begins with `<svg`, or begins with the heading line of `--fit`. It leaves any other file untouched, and names it, so a design is safe whatever its mistakes or its encoding. It also writes to devices and pipes.

The program exits with 0 if it made a drawing or a report, even one with loose wires. It exits with 1 for a mistake in the design, with 2 for a wrong option or a file that it can't read, and with 3 if it can't write its output, or if `-o` may not replace the file.

### Words and comments

Words are quoted as in a shell, so put quotes around one that has a space, an apostrophe or a backslash, or that begins with `#`. After a statement, a comment that begins with `#` and then at once a digit is a mistake, since `#22` looks like a gauge. Write `22awg`, `"#22"` or `# 22`.

### Diameters and bores

A size is millimeters, from 0.01 to 1000, with at most two decimals. The `mm` is optional, except in a wire's details.

One wire alone has its own diameter. Several have the larger of the two thickest added together, and 1.25 times the square root of the sum of all their squared diameters, rounded up to a hundredth. So three 1.8 mm wires make 3.90. A twist is worked out that way first, and then counts as one thing. A channel's wires fit if their diameter is at most its bore.

The drawing labels each bundle with its diameter, unless one of its wires has none. The list of bundles has that too, and the narrowest bore along it. A bundle's thickness still shows its count.

### The `no room` figures

- Each wire that's loose for lack of room wants one way: its route by hand, or else a shortest way with no incompatible wire routed in it.
- Its figure for a channel on that way is the diameter of the wires routed there, together with all such loose wires that want the channel, itself included.
- That leaves out any that are incompatible with it or its twist. If it was routed by hand, it also leaves out all the router's wires, routed or loose. A twist counts as one thing, or is left out whole.
- The reason names every channel on the way whose figure exceeds the bore, in the order declared.

If no wires are incompatible, drilling each named channel to its largest figure makes room for all of them together, once the router's wires make way for those routed by hand. There are limits:
- Less drilling elsewhere might do.
- Drilling never lets incompatible wires share a channel, even if both name it.
- One of the router's wires that makes way may then be loose itself.

### Routing a wire by hand

    route plus minus via slot inside

The channels are the whole way, in order, from either end. They have to lead from one of the wire's connectors to the other, with only junctions between, and reach no place twice. Anything else is a mistake, and so is naming a jumper, or naming a wire twice. The first `via` after the first wire's name ends the wires, so a wire called `via` has to come first in its line. If a wire is twisted, its whole twist goes with it.

The router works around these wires, and never moves one to make way. On the sheet and in `--fit` they're like any others.

A route can't put incompatible wires together, overfill a bore or part a twist. If it would, the wire is loose, and takes no other way. Where two routes clash, the earlier line keeps its way.

### How routes are chosen

The wires that were routed by hand are laid first. For the rest, among routes that fit, the router leaves as few wires loose as it can, and then uses as little wire as it can. Untwisted wires between the same connectors may take different routes.

That's a hard search. Parts of the design that meet at only one place, or not at all, are searched one at a time. In each, the search stops after a fixed number of steps, a fraction of a second, and keeps the best routes so far. If it stops before it's sure that no other routes leave fewer wires loose, the drawing and a warning say that it was cut short. There's no warning if it's only unsure that it has used the least wire. With bores and a few dozen wires, the routes often use more wire than they need.

A tangled design with 2,000 wires takes about a second, and one with 10,000 about six. One with a hundred hard parts takes half a minute. A hundred wires with tight bores take from under a second to about three. The `no room` figures take noticeable time only if thousands of loose wires want one channel and each has its own `apart` line: about five seconds for 30,000 in two channels.

## What's proved, and what's tested

The proofs cover the routes, and the counts, diameters and cutting lengths that come from them. They say nothing about a run that crashes. `stet prove --list-claims` lists them, and `stet test --scripts` runs the tests.

**These rules are checked on every run,** even if the search is cut short:
- Incompatible wires never share a channel, and the wires in a channel never exceed its bore.
- A routed wire runs unbroken between its own two connectors, through no other, and uses no channel or junction twice.
- A wire that was routed by hand is on that route, or else loose.

The search isn't proved, but the check is proved to let no breach through and to refuse nothing else. If a route failed it, the program would stop before it drew anything. The check accepts any loose wire.

**These are proved:**
- Every wire has a row in the cutting list. A loose wire has a flag there. Any other has its route's length with its slack and both allowances, rounded up by less than a millimeter.
- Each channel that has wires is in exactly one bundle, and no empty one is in any. A bundle has the same wires all along it, and counts as noisy or sensitive just when it has such a wire.
- The counts, diameters and bores that are worked out for the list of bundles and for `--fit` are those of the wires and channels that are really there.
- A pin table is made for every connector.
- A `twist`, `apart` or `route` line applies to every wire that it names, and the wires of a twist take one route or are loose together.
- Given the way that each loose wire wants, the `no room` figures and their channels follow the rule above. If no wires are incompatible, a channel that's drilled to its largest figure holds all the wires that are in it or want it, apart from those that have to make way.
- `-o` asks whether it may write to a file before it saves there, and stops if it may not.

**Everything else is only tested,** including these:
- A design is read correctly in all other ways, and its mistakes are found. That includes that a `twist`, `apart` or `route` line touches no other wires, and that no other kind of line undoes it.
- A wire is routed when it has an open way, and one that was routed by hand is never loose for the router's wires.
- The routes have the fewest loose wires and the least wire. Tests compare them with a model that tries every path, on small random designs.
- A loose wire gets the right reason and wants the right way, and a small design with no incompatible wires has room once it's drilled as told.
- The picture, its tables and the text of the report show what was worked out, and nothing covers a table or any text. Tests read the SVG back into shapes, and assume a monospaced font of the usual width. A name with many symbols that the font lacks, such as ① or Ⅷ, can run into the next cell.
- `-o` replaces only the files that it may, and the warnings and exit codes are right.
