<style>
text { font: 12px "DejaVu Sans Mono", Menlo, Consolas, monospace; fill: #1f2933 }
.paper { fill: #fbfaf6 }
.title { font-size: 24px; font-weight: bold }
.strong { font-weight: bold }
.faint { fill: #66727f }
.small { font-size: 10px }
.caption { font-size: 11px }
.middle { text-anchor: middle }
.end { text-anchor: end }
.alarm { fill: #c81e1e; font-weight: bold }
.flag { fill: #c81e1e; stroke: #c81e1e; stroke-width: 1.4; stroke-linejoin: round }
.panel { fill: #ffffff }
.border { fill: none; stroke: #27343f; stroke-width: 1.2 }
.banner { fill: #27343f }
.on-banner { fill: #ffffff }
.stripe { fill: #f0f2f4 }
.alarm-stripe { fill: #fde6e4 }
.swatch { stroke: #52606d; stroke-width: 0.8 }
.shell { fill: #ffffff; stroke: #27343f; stroke-width: 3; stroke-linejoin: round }
.branch-point { fill: #e9e4d6; stroke: #6b6350; stroke-width: 1.5 }
.line { fill: none }
.clearance { stroke: #fbfaf6 }
.plain { stroke: #98a3ae }
.plain-edge { stroke: #4a5663 }
.noisy { stroke: #f3a145 }
.noisy-edge { stroke: #a85a0c }
.sensitive { stroke: #62b2e4 }
.sensitive-edge { stroke: #1b6394 }
.loose { stroke: #c81e1e; stroke-width: 2; stroke-dasharray: 7 5; stroke-linecap: round }
.tag { fill: #fde6e4; stroke: #c81e1e; stroke-width: 1.2 }
</style>
