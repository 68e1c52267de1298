# harness

Routes a drone's wires through the channels of its airframe, keeps noisy wires away from sensitive ones, sees that they fit, and draws the harness as an SVG. The drawing is a tree of bundles, thicker where they have more wires, with a pin table at every connector. Below it are a cutting list and a list of the bundles. A wire that can't be routed hangs loose under the tree, with a flag and no cutting length.

    stet build
    tmp/main examples/quad.harness -o tmp/quad.svg
    tmp/main examples/quad.harness --fit

With no file it reads standard input, and with no `-o` it prints the SVG. Each loose wire also gets a warning on standard error. It exits with 0 if it made a drawing, even one with loose wires, with 1 for a mistake in the design, with 2 for a wrong option or a file that it can't read, and with 3 if it can't write the drawing, or if `-o` may not replace the file.

`-o` replaces a file only if it's empty or blank, begins with `<svg`, or begins with the heading line of `--fit`. It leaves any other file untouched, and names it, so a design is safe whatever its mistakes or its encoding. It also writes to devices and pipes.

`--fit` gives text in place of the SVG, for the same routes, and all of the above holds for it too. It has a line for every channel in the order declared, with tabs between the fields. An unknown diameter or a missing bore is `-`.

    CHANNEL	WIRES	DIAMETER	BORE
    arm	3	3.90	4.50
    nose	3	2.40	-
    spare	0	0.00	4.00

## Writing a design

    title "One arm"
    connector FC  "Flight controller" pins BAT GND TX RX
    connector ESC "Motor controller"  pins BAT GND TX RX
    connector LED pins DIN
    junction root

    channel slot   FC   root 30
    channel inside root ESC  180
    channel clips  FC   ESC  240   # along the outside of the arm
    channel tail   root LED  90

    wire plus  FC.BAT ESC.BAT red   16awg noisy
    wire minus FC.GND ESC.GND black 16awg noisy
    wire tx    FC.TX  ESC.RX  green sensitive
    wire rx    ESC.TX FC.RX   yellow
    wire lamp  FC.TX  LED.DIN
    twist tx rx
    apart lamp from rx

Here `tx` is sensitive, so it takes the clips, and `rx` goes with it.

| Statement | Meaning |
|-|-|
| `connector NAME [LABEL] pins PIN...` | A place where wires end. No wire passes through it. |
| `junction NAME...` | Places where channels meet. |
| `channel NAME PLACE PLACE LENGTH [bore SIZE]` | Somewhere that wires may run, in either direction. With no bore, it holds anything. |
| `wire NAME CONNECTOR.PIN CONNECTOR.PIN [DETAIL...]` | The details are a color, a gauge such as `22awg`, an outside diameter such as `1.13mm`, and `noisy` or `sensitive`. A noisy wire never shares a channel with a sensitive one, so mark motor wires `noisy`. |
| `diameter GAUGE SIZE` | The outside diameter of every wire of that gauge that has none of its own. It may stand anywhere, once for each gauge. |
| `twist WIRE WIRE...` | These wires are twisted together, and follow one route. |
| `apart WIRE... from WIRE...` | No wire before `from` shares a channel with one after it. |
| `route WIRE... via CHANNEL...` | Each of these wires runs through exactly these channels, even if there's a shorter way. |
| `title TEXT` | The drawing's heading. |
| `allowance LENGTH` | Added at each end of a wire. It's 10 unless given. |
| `slack PERCENT` | Added to the length of each route. It's 3 unless given. |
| `twist-slack PERCENT` | Added on top of the slack for twisted wires. It's 5 unless given. |

Lengths are whole millimeters. Declare a name before you use it, and begin a comment with `#`. After a statement, a comment that begins with `#` and then at once a digit is a mistake, since `#22` looks like a gauge: write `22awg`, `"#22"` or `# 22`. Words are quoted as in a shell, so put quotes around one that has a space, an apostrophe or a backslash, or that begins with `#`. The colors are black, brown, red, orange, yellow, green, blue, violet, gray, white and pink.

If channels join a wire's connectors only by way of other connectors, it's loose, with the reason `every way passes through another connector`. If none join them at all, the reason is `no channels join its connectors`. A reason about its twist comes before either.

A wire between two pins of one connector is a jumper. Its length is just its two allowances, however far apart its pins are.

## Making wires fit

A size is millimeters, from 0.01 to 1000, with at most two decimals. The `mm` is optional, except in a wire's details. If any channel has a bore, every wire but a jumper needs a diameter.

One wire alone has its own diameter. Several have the larger of the two thickest added together, and 1.25 times the square root of the sum of all their squared diameters, rounded up to a hundredth. So three 1.8 mm wires make 3.90. A twist is worked out that way first, and then counts as one thing. A channel's wires fit if their diameter is at most its bore.

The drawing labels each bundle with its diameter, unless one of its wires has none. The list of bundles has that too, and the narrowest bore along it. A bundle's thickness still shows its count.

A wire that's loose for lack of room gets a reason such as `no room: tube needs 3.97 mm, deck needs 3.97 mm`. Those are the channels to drill out, in the order declared.
- Each such wire wants one way: its route by hand, or else a shortest way with no incompatible wire routed in it.
- Its figure for a channel on that way is the diameter of the wires routed there, together with all such loose wires that want the channel, itself included.
- That leaves out any that are incompatible with it or its twist. If it was routed by hand, it also leaves out all the router's wires, routed or loose. A twist counts as one thing, or is left out whole.
- The reason names every channel on the way whose figure exceeds the bore.

If no wires are incompatible, drilling each named channel to its largest figure makes room for all of them together, once the router's wires make way for those routed by hand. There are limits:
- Less drilling elsewhere might do.
- Drilling never lets incompatible wires share a channel, even if both name it.
- One of the router's wires that makes way may then be loose itself.

## Routing a wire by hand

    route plus minus via slot inside

The channels are the whole way, in order, from either end. They have to lead from one of the wire's connectors to the other, with only junctions between, and reach no place twice. Anything else is a mistake, and so is naming a jumper, or naming a wire twice. The first `via` after the first wire's name ends the wires, so a wire called `via` has to come first in its line. If a wire is twisted, its whole twist goes with it.

The router works around these wires, and never moves one to make way. On the sheet and in `--fit` they're like any others.

A route can't put incompatible wires together, overfill a bore or part a twist. If it would, the wire is loose, and takes no other way. Where two routes clash, the earlier line keeps its way. The reason is one of these:

    its route has an incompatible wire in slot, inside
    no room: slot needs 4.00 mm
    twisted with a wire that has another route

## How routes are chosen

The wires that were routed by hand are laid first. For the rest, among routes that fit, the router leaves as few wires loose as it can, and then uses as little wire as it can. Untwisted wires between the same connectors may take different routes. That's a hard search. Parts of the design that meet at only one place, or not at all, are searched one at a time. In each, the search stops after a fixed number of steps, a fraction of a second, and keeps the best routes so far. If it stops before it's sure that no other routes leave fewer wires loose, the drawing and a warning say so. That's usual for a part of a hundred wires if dozens of them have to be loose. There's no warning if it's only unsure that it has used the least wire.

A tangled design with 2,000 wires takes about a second, and one with 10,000 about six. One with a hundred hard parts takes half a minute. A hundred wires with tight bores take from under a second to about three. The `no room` figures take noticeable time only if thousands of loose wires want one channel and each has its own `apart` line: about five seconds for 30,000 in two channels.

## What's proved, and what's tested

The proofs are mainly about the routes, and the counts, diameters and cutting lengths that come from them. Most of reading a design is only tested. So is most of what's shown: the picture, the pin tables' rows, the text of diameters and reasons, and any column of the two lists that isn't named under "Proved". The proofs say nothing about a run that crashes.

**Checked on every run,** by a check that's proved to let no breach through and to refuse nothing else:
- Incompatible wires never share a channel.
- The wires in a channel never exceed its bore, even if the search is cut short.
- A routed wire runs through an unbroken chain of channels between its own two connectors. It passes through no connector, and never uses a channel or a junction twice.
- A wire that was routed by hand is on that route or else loose, even if the search is cut short.

The search that proposes the routes isn't proved. If one of its routes failed the check, the program would stop before it drew anything. The check accepts any loose wire, so only tests say that a wire is routed when it can be.

**Proved:**
- Every wire is in the harness, routed or loose.
- Each channel that has wires is in exactly one bundle, and no empty channel is in any.
- A bundle is a chain of channels with the same wires all along it. It ends at connectors, or at junctions that wires reach by three channels or more.
- Each bundle's count equals the number of wires routed through each of its channels, and its row in the list of bundles has that number.
- The diameter of a twist, a channel or a bundle is the one that "Making wires fit" gives for the wires in it. It's unknown just when one of them has none.
- The list of bundles has each one's diameter and narrowest bore. `--fit` has a row for each channel, with its count, diameter and bore.
- Given the way that each loose wire wants, the figures that are worked out for its `no room` reason are those that "Making wires fit" gives, for just the channels on that way where they exceed the bore.
- If no wires are incompatible, a channel that's drilled to its largest figure, or that no reason names, holds all the wires that are routed in it or want it, together. That leaves out the router's wires that run through a channel which a loose wire routed by hand wants.
- A bundle counts as noisy, or as sensitive, just when it has such a wire.
- A cutting length is the route with its slack and both allowances, rounded up by less than a millimeter. A loose wire has none, and every other wire has one.
- The cutting list has as many rows as there are wires. Each wire has a row with its name, and its cutting length or else a flag.
- A pin table is made for every connector, with its name as the title.
- The wires of a `twist` line all take one route, or are loose together.
- An `apart` line applies to every wire that it names, each on its own side of `from`.
- A `route` line gives every wire that it names just the channels that it names, in that order or the reverse, and changes no wire's earlier route.
- `-o` asks whether it may write to a file before it saves there, and stops if it may not. Which files it may replace is only tested.

**Only tested:**
- The rest of reading a design: its lines, words and names, its lengths and sizes, `diameter` lines, `noisy` and `sensitive`, and which lines are mistakes.
- That a `twist`, `apart` or `route` line applies to no wires but its own and those twisted with them, and that no other kind of line undoes it.
- That the routes have the fewest loose wires and the least wire, against a model that tries every path on small random designs. Those have twists of two to four wires, and `apart` lines with up to three on a side, and are tried with and without bores and routes by hand. With bores and a few dozen wires, the routes often use more wire than they need, with no warning.
- That a wire that was routed by hand is loose only if its twist, a bore or another wire that was routed by hand stops it, and never for the router's wires.
- That the router leaves no wire loose that has a way with room and no incompatible wire, however soon the search stops.
- Which reason a loose wire gets, which way it wants, which channels are said to have an incompatible wire, and the order of the channels in a reason.
- That a small design with no incompatible wires, drilled as told and routed again without the wires that have to make way, has none loose for lack of room. Wires that were routed by hand need every hundredth of their figures.
- That parts of a design that aren't joined are routed just as each would be alone.
- The finished picture. Tests read the SVG of random designs back into shapes, and compare them with the design and its routes:
  - each bundle joins the frames of its own two ends, with the right count, length, diameter, color and thickness;
  - the tables' cells are right, and under the right headings;
  - each loose wire hangs between its own two rows, with its own flag;
  - everything is on the page, and nothing covers a table or any text. That assumes a monospaced font of the usual width, since no test renders the SVG. A name with many symbols that the font lacks, such as ① or Ⅷ, can run into the next cell.
- The warnings on the sheet and on standard error, and the exit codes.
