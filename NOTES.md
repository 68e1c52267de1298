# Notes

## Open questions about the spec
- **May incompatible wires cross?** The spec only keeps them out of one *channel*. So they may meet at a junction, and end at the same connector, as they have to at a motor controller.
- **What if the bundles form a loop?** Keeping wires apart often makes one, yet the spec asks for a tree. The routes win: the bundle that closes a loop gets a branch of its own, which then bends over to its far end, and may cross others.
- **Which wire gives way** when two incompatible ones need the same channel? The spec doesn't rank them, so the router leaves as few wires loose as it can, whatever they carry.
- **Is a plain crossing a branch point?** Where two bundles cross at a junction and no wire changes company, the junction is drawn, and ends four bundles. That shows that they touch. They could instead be two bundles that run on through it.
- **How long is a jumper?** A design doesn't say how far apart pins are, so a jumper is just its two allowances. With `allowance 0` it's listed as 0 mm, which can't reach. It could have a least length, or be refused.
- **How long may the search take?** It gives up on a part after a fraction of a second, with a warning, and may then leave wires loose that other routes would fit. At worst, 1,000 easy conflicts that are all in one part leave 1,000 wires loose. An option could give it longer.

## Rules that must always hold
1. Wires that I declared incompatible never share a channel, and nor do a noisy wire and a sensitive one.
2. The wires of a twisted pair follow the same route, or are loose together.
3. The count on a bundle is the number of wires that run through it, and every channel that has wires is in exactly one bundle.
4. A routed wire runs unbroken through my channels from one of its connectors to the other, never through a third or back on itself, and if I cut it to the listed length, it reaches.
5. A wire that can't be routed is drawn loose and flagged, and has no cutting length. A wire is never loose while a way is open to it.
6. Nothing goes missing from the drawing: every connector has its pin table, every wire is in the cutting list, and no table covers another.
7. The picture shows the harness that was routed: each bundle joins its own two ends, and each loose wire hangs from its own two pins.
8. Saving a drawing with `-o` never replaces a design.

## Other rules
- A pin may have several wires, and has a row in its table for each. A pin with none still has a row.
- A wire between two pins of one connector is a jumper. It uses no channel, and its length is just the two allowances.
- Wires are twisted for their whole length. So a twist is loose, with its reason, if its wires join different connectors or are incompatible with each other. A wire can be in only one twist.
- A channel holds any number of wires, and is from 1 mm to 1 km long.
- A junction is drawn only if wires reach it by three channels or more. Otherwise the bundle runs on through it. A channel with no wires isn't drawn.
- A bundle is 1 pixel thick, and 2.5 more for each wire. If the thickest would be over 45 pixels, each wire counts for less, in every bundle alike. Its drawn length means nothing.
- Lines end in LF or CR LF. A CR in the middle of a line is a mistake, even in a comment.
- Only the first mistake in a design is reported, and nothing is then written.
- To `-o`, a design is any file that would be read without a mistake and isn't blank, whether or not it's the one being drawn. It leaves those alone, and any file that it can't read, and replaces all others.
- The warning that the search was cut short appears only if a wire is loose for lack of an open way.
- The same design always gives the same drawing, on any machine.
