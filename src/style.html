<style>
svg { font: 14px Georgia, "Liberation Serif", serif; stroke-linecap: round; stroke-linejoin: round }
text { fill: #2b2a33 }
.title { font-size: 38px }
.subtitle { font-size: 18px; font-style: italic; fill: #5d564c }
.rule { fill: none; stroke: #2b2a33 }
</style>
