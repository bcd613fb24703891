<style>
.hop { font-size: 20px; font-weight: bold }
#labels .badge { font-size: 10.5px }
.obstructs-neighbour { fill: #f6c4bf; stroke: #b92525 }
[id^=trade-legend] .tint { stroke: #8a949c; stroke-width: 0.6 }
</style>
