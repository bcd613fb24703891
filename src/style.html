<style>
text { font: 14px "Noto Sans", "Noto Sans Devanagari", "Liberation Sans", Arial, sans-serif; fill: #22292f }
polyline { fill: none; stroke-linejoin: round }
.middle { text-anchor: middle }
.end { text-anchor: end }
.paper { fill: #fff }
.title { font-weight: bold }
.subtitle { font-size: 16px; fill: #56616b }
.status { font-size: 17px; font-weight: bold; fill: #fff }
.advice { font-size: 16px }
.clear { fill: #1d7a46 }
.unconfirmed { fill: #a86400 }
.blocked { fill: #b92525 }
.tint { fill-opacity: 0.1 }
#trade-legend .tint { stroke: #8a949c; stroke-width: 0.6 }
.tick, .note { font-size: 12px }
.axis { font-size: 13px; fill: #56616b }
.exaggeration { font-size: 13px; font-weight: bold }
.border { fill: none; stroke: #8a949c }
.grid { stroke: #22292f; stroke-opacity: 0.1 }
.sky { fill: #f7fafd }
.trees { fill: #5d9560 }
.ground { fill: #d9c7a7; stroke: #8f7a55; stroke-width: 0.8; stroke-linejoin: round }
.earth { fill: #b39c74 }
.zone { fill: #4c9be0; fill-opacity: 0.16; stroke: #4c9be0; stroke-width: 0.6 }
.required { fill: #2277cc; fill-opacity: 0.35 }
.intrusion { fill: #e2574c }
.beam { stroke: #123f73; stroke-width: 1.2 }
.mast { stroke: #22292f; stroke-width: 3.5 }
.antenna { fill: #fff; stroke: #22292f; stroke-width: 2 }
.veil { fill: url(#hatching); stroke: #d99a36 }
.gap { font-size: 13px; font-weight: bold; fill: #8a5200 }
.site { fill: #22292f }
.ridge { fill: #6b3fa0 }
.outlined { stroke: #fff; stroke-width: 1.5 }
.badge { font-size: 12px; font-weight: bold; fill: #fff }
.label { font-size: 13px }
.label, .gap, .note { stroke: #fff; stroke-width: 5; stroke-linejoin: round; paint-order: stroke }
.leader { stroke: #56616b; stroke-dasharray: 2 3 }
[id^=trade] .leader { stroke: #22292f; stroke-dasharray: none }
.section { font-size: 17px; font-weight: bold }
.surveyed { fill: #23452a }
.strong { font-weight: bold }
.boundary { fill: none; stroke: #6b3fa0; stroke-width: 2; stroke-linejoin: round }
.obstructed { fill: #c5cbd1 }
.out-of-stock { fill: #fff; stroke: #56616b }
.chosen { fill: none; stroke: #22292f; stroke-width: 2 }
</style>
