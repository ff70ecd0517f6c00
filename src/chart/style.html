<style>
  svg { font: 13px Helvetica, Arial, sans-serif; color: #1c2b36 }
  text { fill: currentColor }
  polyline { fill: none; stroke: currentColor; stroke-linejoin: round }
  .paper { fill: #f6f4ee }
  .title { font-size: 26px; font-weight: bold }
  .strong { font-size: 15px; font-weight: bold }
  .small { font-size: 11px }
  .middle { text-anchor: middle }
  .end { text-anchor: end }
  .halo { stroke: white; stroke-width: 3.5; stroke-linejoin: round; paint-order: stroke }
  .muted { color: #5d6b75 }
  .flood { color: #1673b8 }
  .ebb { color: #c9610f }
  .slack { color: #717b82 }
  .panel { fill: white; stroke: #cfd3d2 }
  .grid { fill: none; stroke: #e1e5e7 }
  .solid, .cloud { fill: currentColor }
  .cloud { opacity: 0.6 }
  .tint { fill: currentColor; fill-opacity: 0.1 }
  .turbine { color: #11693a }
  .arrow { stroke-width: 2.5 }
  .axis { stroke-width: 2; stroke-dasharray: 14 4 2 4 }
  .dashed { stroke-dasharray: 4 4 }
  .wedge { fill: #f2c230; fill-opacity: 0.2 }
  .arc { stroke-width: 3 }
  .warning { color: #a3261c }
  .ellipse { fill: none; stroke: currentColor; stroke-width: 2; stroke-linejoin: round }
  .casing { fill: none; stroke: white; stroke-width: 4; stroke-opacity: 0.8; stroke-linejoin: round }
  .rhythm0 { color: #4b2991 }
  .rhythm1 { color: #c2185b }
  .rhythm2 { color: #00818a }
  .rhythm3 { color: #8a6d00 }
  .rhythm4 { color: #7b4a2d }
  .rhythm5 { color: #a03cc8 }
  .rhythm6 { color: #5c7f10 }
  .rhythm7 { color: #34568b }
</style>
