<style>
svg { font-family: "DejaVu Sans Mono", Menlo, Consolas, monospace; font-size: 13px; fill: #c9d1e6 }
.title { font-size: 30px; font-weight: bold; fill: #f2f5ff }
.heading { font-size: 15px; font-weight: bold; fill: #f2f5ff }
.plain { font-size: 13px }
.note { font-size: 11px; fill: #8d97b5 }
.cells { shape-rendering: crispEdges }
.thread { fill: none; stroke: #1b2133; stroke-width: 6; stroke-linejoin: round }
.region { fill: none; stroke-width: 1.2; pointer-events: all }
.mark { fill: none; stroke-width: 2; pointer-events: fill }
.ring { fill: none; stroke-width: 2.5; pointer-events: none }
.window { fill: none; stroke: #f2f5ff; stroke-width: 2.5; stroke-dasharray: 9 6; pointer-events: none }
.labels { pointer-events: none }
.labels g text { font-size: 11px; text-anchor: middle }
.kind { font-weight: bold }
.plate { fill: #0b0e17; fill-opacity: 0.86; stroke-opacity: 0.55 }
.leader { stroke: #f2f5ff; stroke-width: 1; stroke-opacity: 0.8 }
.pin { fill: #f2f5ff }
.veil { fill: #141927; fill-opacity: 0.6; fill-rule: evenodd }
.frame { fill: none; stroke: #4a5474 }
.inset .thread { stroke: #fff; stroke-opacity: 0.3; stroke-width: 5 }
.light { fill: #fff; text-anchor: middle }
.dark { fill: #0b0e17; text-anchor: middle }
</style>
