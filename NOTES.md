# Notes

## Rules that must always hold
These hold even if the search is cut short.

1. Wires that I declared incompatible never share a channel, and nor do a noisy wire and a sensitive one.
2. The wires in a channel never exceed its bore.
3. The wires of a twist follow the same route, or are loose together.
4. A routed wire runs unbroken through my channels from one of its connectors to the other, never through a third or back on itself, and if I cut it to the listed length, it reaches.
5. A wire that I routed by hand has only that one way, and is never loose to make way for the router's wires.
6. A wire is never loose while it has a way with room and with no incompatible wire. One that can't be routed hangs loose from its own two pins, is flagged, and has no cutting length.
7. Every channel that has wires is in exactly one bundle, which is drawn between its own two ends. Every count and diameter shown for a channel or a bundle is that of the wires really routed there.
8. Nothing goes missing from the drawing: every connector has its pin table, every wire is in the cutting list, and no table covers another.
9. If no wires are incompatible, drilling each named channel to its largest figure makes room for all the wires that lacked it, together, once the router's wires make way for mine.
10. Saving a drawing or a `--fit` report with `-o` never replaces a design, whatever its mistakes or its encoding.

## Other rules
- Lines end in LF or CR LF. A CR in the middle of a line is a mistake, even in a comment.
- A channel is from 1 mm to 1 km long.
- A size is written in plain digits, so `1e2` and `1.130` are mistakes. A twist, a bundle or a `no room` figure may come to more than 1000 mm, though a bore can't.
- A wire can be in only one twist.
- Only the first mistake in a design is reported, and nothing is then written. A missing diameter is looked for last, since any line that can't be read might have given it.
- Incompatible wires may meet at a junction, and end at the same connector. Only channels keep them apart.
- No kind of wire outranks another when some have to be loose.
- Within a `route` line, my wires are laid in the order of the cutting list, and a twist goes at its first such line. One that's loose takes up no room, and keeps no wire out.
- A loose wire of mine is said to meet an incompatible wire only where one of mine was laid before it. Any other that's on its route doesn't stop its reason from being `no room`.
- The warning that the search was cut short appears only if one of the router's wires is loose because of other wires, which are incompatible with it or leave it no room.
- A pin may have several wires, and has a row in its table for each. A pin with none still has a row.
- If any wire has a diameter or any channel has a bore, the list of bundles has both `DIA mm` and `BORE mm`, even if one is all blank. Otherwise it has neither.
- A junction is drawn only if wires reach it by three channels or more, as they do at a plain crossing. Otherwise the bundle runs on through it. A channel with no wires isn't drawn.
- A bundle that closes a loop gets a branch of its own, which bends over to its far end, and may cross others.
- A bundle is 1 pixel thick, and 2.5 more for each wire. If the thickest would be over 45 pixels, each wire counts for less, in every bundle alike. Its drawn length means nothing.
- The same design always gives the same drawing, on any machine.
- To `-o`, a blank file has only UTF-8 white space, nothing may come before `<svg`, and the heading of `--fit` has to be the whole first line. It leaves alone any file that it can't read.
- To `-o`, `/dev/stdout` and `/dev/stderr`, and their names in /dev/fd and /proc/self/fd, are devices even if the shell sends them to a file. So `-o /dev/stdout` adds to a log with `>> log`, and prints over a draft with `1<> draft`, as it would with no `-o`. It's refused only if that file is a correct design. A link of my own to one of them is judged like any other file.
