#!/usr/bin/env python3
"""Draws designs far larger than any drone's, and checks the rules from the SVG alone."""
import collections
import math
import os
import random
import resource
import subprocess
import xml.etree.ElementTree as xml

SVG = "{http://www.w3.org/2000/svg}"
CUT_SHORT = "the search was cut short, so other routes might leave fewer wires loose"


def tables_for(lines, is_cut_short=False):
    """Runs the program, checks its warnings, and returns each table's rows by its title."""
    run = subprocess.run(
        [os.environ["PROGRAM"]], input="\n".join(lines).encode(), capture_output=True, check=True
    )
    tables = collections.defaultdict(list)
    for group in xml.fromstring(run.stdout).iter(SVG + "g"):
        rows = [
            [text.text or "" for text in row.findall(SVG + "text")]
            for row in group.findall(SVG + "g[@class='row']")
        ]
        if rows:
            tables[group.find(SVG + "text").text] += [dict(zip(rows[0], row)) for row in rows[1:]]

    loose = [row for row in tables["Cutting list"] if row["CUT mm"] == "LOOSE"]
    warnings = [f"{row['WIRE']} is loose: {row['ROUTE']}" for row in loose]
    warnings += [CUT_SHORT] if is_cut_short else []
    assert run.stderr.decode().splitlines() == [f"harness: {each}" for each in warnings]
    assert (CUT_SHORT.encode() in run.stdout) == is_cut_short
    return tables


def way_through_tree(ends, size, a, b):
    """The channels between two connectors of the mesh, by its first tree of junctions."""
    ways = []
    for connector in (a, b):
        channel = 2 * size - 1 + 2 * connector
        ways.append([channel])
        while (junction := int(ends[channel][1][1:])) != 0:
            channel = junction - 1
            ways[-1].append(channel)

    return [f"c{n}" for n in ways[0] + ways[1][::-1] if (n in ways[0]) != (n in ways[1])]


def tangled_mesh(size=200, wire_count=2000, by_hand=0):
    """Has so many conflicts that the search is cut short."""
    rng = random.Random(1)
    lines = [f"connector C{n} pins a b" for n in range(size)]
    lines += [f"junction j{n}" for n in range(size)]
    ends = [(f"j{n}", f"j{rng.randrange(n)}") for n in range(1, size)]
    ends += [(f"j{a}", f"j{b}") for a, b in (rng.sample(range(size), 2) for _ in range(size))]
    ends += [(f"C{n}", f"j{rng.randrange(size)}") for n in range(size) for _ in range(2)]
    lengths = {f"c{n}": rng.randint(20, 200) for n in range(len(ends))}
    lines += [f"channel {name} {a} {b} {lengths[name]}" for name, (a, b) in zip(lengths, ends)]
    noise = {f"w{n}": rng.choice(["", "noisy", "sensitive"]) for n in range(wire_count)}
    given = {}
    for name in noise:
        a, b = rng.sample(range(size), 2)
        lines.append(f"wire {name} C{a}.a C{b}.b {noise[name]}")
        if len(given) < by_hand and noise[name] != "sensitive":
            given[name] = way_through_tree(ends, size, a, b)
            lines.append(f"route {name} via {' '.join(given[name])}")

    tables = tables_for(lines, is_cut_short=True)
    channels = {row["BUNDLE"]: row["CHANNELS"].split(", ") for row in tables["Bundles"]}
    carried = collections.defaultdict(list)
    assert sorted(row["WIRE"] for row in tables["Cutting list"]) == sorted(noise)
    for row in tables["Cutting list"]:
        if row["CUT mm"] == "LOOSE":
            assert noise[row["WIRE"]], "nothing can block a plain wire"
            assert row["WIRE"] not in given, "a wire that was routed by hand doesn't make way"
            continue
        route = [channel for bundle in row["ROUTE"].split() for channel in channels[bundle]]
        assert sorted(route) == sorted(given.get(row["WIRE"], route))
        assert int(row["CUT mm"]) == (sum(lengths[c] for c in route) * 103 + 99) // 100 + 20
        for channel in route:
            carried[channel].append(noise[row["WIRE"]])

    for row in tables["Bundles"]:
        for channel in channels[row["BUNDLE"]]:
            assert len(carried[channel]) == int(row["WIRES"])
            assert not {"noisy", "sensitive"} <= set(carried[channel])


def long_daisy_chain(size=5000):
    """Makes a very deep tree, out of the longest channels that are allowed."""
    lines = [f"connector C{n} pins a b" for n in range(size + 1)]
    for n in range(size):
        lines += [f"channel c{n} C{n} C{n + 1} 1000000", f"wire w{n} C{n}.b C{n + 1}.a"]

    tables = tables_for(lines)
    assert [row["CUT mm"] for row in tables["Cutting list"]] == ["1030020"] * size
    assert all(len(tables[f"C{n}"]) == 2 for n in range(size + 1))


def bundled(things):
    """The diameter of things together, in hundredths of a millimeter."""
    if len(things) < 2:
        return sum(things)
    by_area = math.isqrt(25 * sum(thing**2 for thing in things)) // 4
    while 16 * by_area**2 < 25 * sum(thing**2 for thing in things):
        by_area += 1
    return max(sum(sorted(things)[-2:]), by_area)


def tight_ladders(parts, wires_each, rungs):
    """In each part, unlike wires pass a row of junctions, with two tight channels between each."""
    rng = random.Random(2)
    lines, bores, diameters = [], {}, {}
    for part in range(parts):
        places = [f"A{part}", *(f"j{part}-{n}" for n in range(rungs)), f"B{part}"]
        lines += [f"connector {name} pins a" for name in (places[0], places[-1])]
        lines += [f"junction {name}" for name in places[1:-1]]
        for a, b in [*zip(places, places[1:])] * 2:
            name = f"c{len(bores)}"
            bores[name] = int(125 * math.sqrt(wires_each * rng.uniform(1, 1.6)))
            lines.append(f"channel {name} {a} {b} {rng.randint(10, 99)} bore {bores[name] / 100}")
        for _ in range(wires_each):
            name = f"w{len(diameters)}"
            diameters[name] = rng.randint(100, 200)
            lines.append(f"wire {name} A{part}.a B{part}.a {diameters[name] / 100}mm")

    before = resource.getrusage(resource.RUSAGE_CHILDREN).ru_utime
    tables = tables_for(lines, is_cut_short=True)
    seconds = resource.getrusage(resource.RUSAGE_CHILDREN).ru_utime - before
    assert seconds < 10, f"{len(diameters)} wires with tight bores took {seconds} s"

    carried = collections.defaultdict(list)
    for row in tables["Cutting list"]:
        if row["CUT mm"] == "LOOSE":
            assert row["ROUTE"].startswith("no room: ")
            continue
        for bundle in row["ROUTE"].split():
            carried[bundle].append(diameters[row["WIRE"]])

    for row in tables["Bundles"]:
        diameter = bundled(carried[row["BUNDLE"]])
        bore = min(bores[channel] for channel in row["CHANNELS"].split(", "))
        assert (row["DIA mm"], row["BORE mm"]) == (f"{diameter / 100:.2f}", f"{bore / 100:.2f}")
        assert diameter <= bore


def crowded_tube(wire_count=30_000):
    """Nearly all the wires are loose, and each one's figure counts all the others."""
    diameters = [100 + n % 100 for n in range(wire_count)]
    lines = ["connector A pins a", "connector B pins a", "channel tube A B 10 bore 6"]
    lines += [f"wire w{n} A.a B.a {diameter / 100}mm" for n, diameter in enumerate(diameters)]
    lines += [f"route w{n} via tube" for n in range(0, wire_count, 2)]

    figures = [bundled(diameters[::2]), bundled(diameters)]
    loose = [row for row in tables_for(lines)["Cutting list"] if row["CUT mm"] == "LOOSE"]
    assert len(loose) > wire_count - 24
    for row in loose:
        figure = figures[int(row["WIRE"][1:]) % 2]
        assert row["ROUTE"] == f"no room: tube needs {figure / 100:.2f} mm"


tangled_mesh()
tangled_mesh(by_hand=200)
long_daisy_chain()
tight_ladders(parts=25, wires_each=4, rungs=30)
tight_ladders(parts=1, wires_each=2000, rungs=10)
crowded_tube()
