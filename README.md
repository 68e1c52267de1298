# harness

Routes a drone's wires through its airframe, and draws the harness as an SVG.
