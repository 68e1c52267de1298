# Reviews

## 2027-01-07, after `route` was added

**No bug found.**

### For the owner to decide
README.md or NOTES.md allows each of these, but each could hurt a user. The worst is first.

1. **`-o` destroys a design that has one mistake.** Add `route tx via riser` to a copy of examples/quad.harness called `draft`. Then `harness examples/quad.harness -o draft` replaces it with an SVG, and exits with 0. So does `harness -o draft < /dev/null`. A design that's being edited often has a mistake. Should `-o` replace only its own drawings and reports?
2. **Routes often use more wire than they need, with no warning.** I routed 1,073 random designs of 12 to 60 wires with bores, each with its `wire` lines in three orders. In 192, one order used more wire than another for the same number loose, and gave no warning. The worst had 51 wires, and took 15,430 mm where 12,570 would do. The smallest miss that I saw had 14 wires, and was 2 mm. Should the sheet say when the search isn't sure of the least wire?
3. **A wire that's routed by hand can be told to drill out far too much.** This gives `big is loose: no room: slot needs 5.00 mm`. But with `bore 2.6`, both wires are routed. The figure counts `m`, which would make way, and could never share the slot with `big`. Should it leave out the router's wires?

       connector A pins 1
       connector B pins 1
       channel slot A B 10 bore 2.5
       channel round A B 50
       wire big A.1 B.1 2.6mm sensitive
       wire m A.1 B.1 2.4mm noisy
       route big via slot

4. **A gauge written as `#22` hides the rest of its line.** It begins a comment, so `wire s A.1 B.1 #22 sensitive` is a plain wire, and shares a channel with a noisy one, with no warning. Should a comment that begins with `#` and a digit be a mistake?
5. **One `route` line can leave more wires loose than it must.** If `n` is noisy and declared first, and `s` and `t` are sensitive, `route s t n via x` lays `n`, though it's named last, and leaves the other two loose. They're flagged. This belongs with questions 1 and 2 in NOTES.md.

### What I tried
- About 114,000 random designs of up to 22 wires, with bores, twists, jumpers, `apart` and `route` lines, against a model of my own. It checked the routes, cutting lengths, counts, diameters, pin rows, `--fit` and the reasons of the router's loose wires. It also searched for better routes, and finished on all but about 250. It never found fewer loose, and found less wire once (item 2).
- Wrong and odd `route` lines, a wire called `via`, odd sizes and gauges, quotes, markup in names and unusual line breaks.
- `-o` onto the design itself, a hard link to it, a folder and an appended `/dev/stdout`, and the program piped into itself.
- Large and tied designs: 50,000 wires, 40,000 channels, a route of 6,000 km, twists of 10,000 wires, 300 wires that are all kept apart, and 5,000 hard parts. None panicked, or took over 6 s.
- One sheet with loops, loose jumpers and odd names, in Chromium. It was right, but `①②③④⑤⑥` runs into the next cell, as README.md warns.
