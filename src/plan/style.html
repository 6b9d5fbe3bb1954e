<style>
text { font-family: Helvetica, Arial, "Liberation Sans", sans-serif; font-size: 13px; fill: #26292e }
.title { font-size: 30px; font-weight: bold }
.note { fill: #6b655c }
.centered { text-anchor: middle }
.paper { fill: #fffdf8 }
.ground { fill: #f6ecdb; stroke: #dfd2ba }
.ink { fill: none; stroke: #26292e }
.bed { fill: none; stroke-width: 3.6 }
.running { stroke: #b7b9bd }
.no-standing { stroke: #f0907c }
.uncounted { stroke: #cfe0b4 }
.usable { stroke: #62bd8c }
.buffer { fill: #26292e }
.car { fill: #2f5d9b }
.locomotive { fill: #f2b519 }
.outside { fill: #c4161c }
.vehicles { stroke: #ffffff; stroke-width: 0.25 }
.limit { fill: #ffffff; stroke: #26292e; stroke-width: 1.5; stroke-linejoin: round }
.gap { fill: none; stroke: #c4161c; stroke-width: 2 }
.dashed { stroke-dasharray: 4 3 }
.leader { stroke: #8d867a; stroke-width: 0.8 }
.anchor { fill: #26292e; stroke: #ffffff }
.of-track .tag { fill: #f6ecdb; stroke: #b5ab98 }
.of-siding .tag { fill: #ffffff; stroke: #2c8657; stroke-width: 1.5 }
.of-gap .tag { fill: #c4161c }
.of-gap text { fill: #ffffff; font-weight: bold }
.heading { font-size: 19px; font-weight: bold }
.good { fill: #1d7045; font-weight: bold }
.bad { fill: #c4161c; font-weight: bold }
.divider { stroke: #dfd2ba }
.ghost { fill: #ffffff; fill-opacity: 0.35; stroke: #26292e; stroke-dasharray: 0.7 0.4 }
</style>
