<style>
svg { font: 14px Georgia, "Liberation Serif", serif; stroke-linecap: round; stroke-linejoin: round }
text { fill: #2b2a33 }
.subtitle { font-style: italic; fill: #5d564c }
.rule { fill: none; stroke: #2b2a33 }
.veil { opacity: 0.88 }
.land { fill: #e9d9b6; fill-rule: evenodd; stroke: #3d3226; stroke-width: 1.2 }
.shore { fill: none; stroke: #3d3226; stroke-width: 1.2 }
.shore-casing { fill: none; stroke: #f6f0e2; stroke-width: 3.6 }
.harbor circle { fill: #2b2a33; stroke: #fffaf0; stroke-width: 1.5 }
.harbor text { font-size: 17px; font-style: italic; stroke: #efe4c9; stroke-width: 3.5; paint-order: stroke }
.leader { stroke: #2b2a33; stroke-width: 1 }
.leader-casing { stroke: #efe4c9; stroke-width: 2.6 }
.whirl { fill: none; stroke: #ffd166; stroke-width: 2.6 }
.whirl-casing { fill: none; stroke: #1d1a2e; stroke-width: 5.6 }
.arrow { fill: none }
.pale { stroke: #fffaf0; stroke-width: 2 }
.pale-casing { stroke: #1d1a2e; stroke-width: 4.6 }
.dark { stroke: #1d1a2e; stroke-width: 2.6 }
.dark-casing { stroke: #fffaf0; stroke-width: 4.6 }
.route { fill: none; stroke: #ff6fb1; stroke-width: 3 }
.route-casing { fill: none; stroke: #1d1a2e; stroke-width: 5.6 }
.day { stroke: #fffaf0; stroke-width: 5.4 }
.day-casing { stroke: #1d1a2e; stroke-width: 8.4 }
.head { fill: #ff6fb1 }
.head-casing { stroke: #1d1a2e; stroke-width: 2.8 }
.tie { stroke: #ff6fb1; stroke-width: 1 }
.tie-casing { stroke: #1d1a2e; stroke-width: 2.4 }
.badge { fill: #ffd3e7; stroke: #1d1a2e; stroke-width: 1.4 }
</style>
