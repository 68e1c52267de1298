# Reviews

## 2027-01-07, after `route` was added

**No bug found.**

### For the owner to decide
README.md or NOTES.md allows each of these, but each could hurt a user. The worst is first.

1. **`-o` destroys a design that has one mistake.** Add `route tx via riser` to a copy of examples/quad.harness called `draft`. Then `harness examples/quad.harness -o draft` replaces it with an SVG, and exits with 0. So does `harness -o draft < /dev/null`. A design that's being edited often has a mistake. Should `-o` replace only its own drawings and reports?
2. **Routes often use more wire than they need, with no warning.** I routed 1,073 random designs of 12 to 60 wires with bores, each with its `wire` lines in three orders. In 192, one order used more wire than another for the same number loose, and gave no warning. The worst had 51 wires, and took 15,430 mm where 12,570 would do. The smallest miss that I saw had 14 wires, and was 2 mm. Should the sheet say when the search isn't sure of the least wire?
3. **A wire that's routed by hand can be told to drill out far too much.** This gives `big is loose: no room: slot needs 5.00 mm`. But with `bore 2.6`, both wires are routed. The figure counts `m`, which would make way, and could never share the slot with `big`. Should it leave out the router's wires?

       connector A pins 1
       connector B pins 1
       channel slot A B 10 bore 2.5
       channel round A B 50
       wire big A.1 B.1 2.6mm sensitive
       wire m A.1 B.1 2.4mm noisy
       route big via slot

4. **A gauge written as `#22` hides the rest of its line.** It begins a comment, so `wire s A.1 B.1 #22 sensitive` is a plain wire, and shares a channel with a noisy one, with no warning. Should a comment that begins with `#` and a digit be a mistake?
5. **One `route` line can leave more wires loose than it must.** If `n` is noisy and declared first, and `s` and `t` are sensitive, `route s t n via x` lays `n`, though it's named last, and leaves the other two loose. They're flagged. This belongs with questions 1 and 2 in NOTES.md.

### What I tried
- About 114,000 random designs of up to 22 wires, with bores, twists, jumpers, `apart` and `route` lines, against a model of my own. It checked the routes, cutting lengths, counts, diameters, pin rows, `--fit` and the reasons of the router's loose wires. It also searched for better routes, and finished on all but about 250. It never found fewer loose, and found less wire once (item 2).
- Wrong and odd `route` lines, a wire called `via`, odd sizes and gauges, quotes, markup in names and unusual line breaks.
- `-o` onto the design itself, a hard link to it, a folder and an appended `/dev/stdout`, and the program piped into itself.
- Large and tied designs: 50,000 wires, 40,000 channels, a route of 6,000 km, twists of 10,000 wires, 300 wires that are all kept apart, and 5,000 hard parts. None panicked, or took over 6 s.
- One sheet with loops, loose jumpers and odd names, in Chromium. It was right, but `①②③④⑤⑥` runs into the next cell, as README.md warns.

## 2027-01-07, a second look, where the first didn't go

**No bug found.** The five items above still stand.

### For the owner to decide
README.md or NOTES.md allows each of these too. The worst is first.

6. **A small design with no bores can have more wires loose than it must.** README.md says that a search that's cut short is usual at a hundred wires, but a few `apart` lines bring it on much sooner. Of 660 random designs with up to 30 wires and 10 `apart` lines, 64 were cut short. One with 21 wires had a wire loose, and none with its `wire` lines in another order. The warning was always given, but the search stops within a second, and no option makes it longer. Should one? The design at the end of this review leaves 5 loose, and 4 with its `wire` lines in the order of their numbers.
7. **Drilling out what `no room` says may not be enough, or may be the wrong channel.** With four 2 mm wires and one `tube` of bore 4, both loose wires say `tube needs 4.34 mm`. At 4.34 one is still loose, and asks for 5.00. With three 2 mm wires, a 100 mm `thin` of bore 1 and a 101 mm `wide` of bore 4.3, the reason is `thin needs 2.00 mm`, though 0.04 mm more in `wide` would do. Should there be a figure for all the loose wires together?
8. **Item 1 also destroys a correct design that isn't UTF-8.** `-o` replaces a copy of examples/quad.harness that's saved as UTF-16, or that has one Latin-1 `Ø` in a comment, and exits with 0.
9. **Item 2 happens with no bores too, though rarely.** In 4 of 3,000 designs, another order of the `wire` lines saved up to 2.4% of the wire, with no warning.
10. **With `allowance 0`, a jumper's cutting length is 0,** with no flag.

### What I tried
- 21,200 designs of up to about 100 wires, built around known routes that leave nothing loose. Seven had a wire or more loose, each with the warning. In 1,200 of them I also gave every wire its known route by hand, and none was loose.
- 3,000 designs with many clashing `route` lines, against a model of which are laid and of each reason's exact text. All 15,668 loose wires and twists matched.
- Those 3,000 with no `route` line, against a build from before `route` was added. The SVG, warnings and exit code were the same, byte for byte. Added comments and CR LF changed nothing in another 3,000.
- Every allowed character in titles, names and labels. Each came back unchanged from an XML parser and from `--fit`.
- 300 sheets measured in Chromium, with loops, loose wires and separate trees. No text overlapped or left the page, and no line crossed a table or a caption.
- `-o` through chains, loops and dangling symbolic links, with `..` or a trailing `/`, into a named pipe, and with a write that fails partway. Also full or closed standard streams. No design or earlier drawing was lost.
- Speed with bores and `apart` lines together, with long routes, and with 30,000 wires in two bores. The slowest took 4.8 s, for 100 wires with 1,089 `apart` lines and routes of 60 channels.

### The design for item 6

    connector C0 pins p
    connector C1 pins p
    connector C2 pins p
    junction j0 j1 j2 j3 j4 j5 j6 j7 j9
    channel c0 j1 j0 85
    channel c1 j2 j1 100
    channel c2 j3 j1 65
    channel c4 j5 j4 30
    channel c6 j7 j2 130
    channel c8 j9 j4 10
    channel c13 j9 j7 45
    channel c15 j0 j4 70
    channel c17 j6 j7 65
    channel c18 j3 j4 30
    channel c20 j5 j6 140
    channel c21 C0 j7 95
    channel c23 C0 j4 55
    channel c24 C1 j6 120
    channel c25 C1 j3 95
    channel c27 C2 j1 25
    wire w3 C0.p C1.p
    wire w2 C1.p C2.p noisy
    wire w16 C2.p C1.p noisy
    wire w18 C2.p C0.p
    wire w17 C2.p C1.p noisy
    wire w11 C0.p C1.p
    wire w19 C2.p C0.p
    wire w1 C1.p C2.p noisy
    wire w4 C0.p C1.p
    wire w9 C0.p C1.p
    wire w6 C0.p C1.p
    wire w13 C0.p C1.p
    wire w8 C0.p C1.p
    wire w14 C0.p C1.p
    apart w17 w1 from w8 w18
    apart w9 w3 from w16 w4
    apart w1 w9 from w13 w14
    apart w6 w16 w8 from w2 w13
    apart w11 w4 w17 from w19 w9
    apart w11 from w6 w14
