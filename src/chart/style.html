<style>
  svg { font: 13px Helvetica, Arial, sans-serif; color: #1c2b36 }
  text { fill: currentColor }
  polyline { fill: none; stroke: currentColor; stroke-linejoin: round }
  .paper { fill: #f6f4ee }
  .title { font-size: 26px; font-weight: bold }
  .strong { font-size: 15px; font-weight: bold }
  .small { font-size: 11px }
  .middle { text-anchor: middle }
  .halo { stroke: white; stroke-width: 3.5; stroke-linejoin: round; paint-order: stroke }
  .muted { color: #5d6b75 }
  .flood { color: #1673b8 }
  .ebb { color: #c9610f }
  .slack { color: #717b82 }
  .panel { fill: white; stroke: #cfd3d2 }
  .grid { fill: none; stroke: #e1e5e7 }
  .solid { fill: currentColor }
</style>
