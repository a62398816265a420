<style>
text { font-family: "DejaVu Sans", Helvetica, Arial, sans-serif; font-size: 12px; fill: #1d2733 }
.page { fill: #f6f7f9 }
.title { font-size: 21px; font-weight: bold }
.heading { font-size: 15px; font-weight: bold }
.note, .tier { fill: #5b6878 }
.tier { font-size: 11px }
.item, .switch text { font-family: "DejaVu Sans Mono", Menlo, Consolas, monospace; font-size: 11px }
.item, .switch text { white-space: pre }
.card { fill: #fff; stroke: #8494a7 }
.sheet { fill: #e4eaf2; stroke: #8494a7 }
.switch text { text-anchor: middle }
.switch rect { fill: #dbe8f8; stroke: #3b6399 }
.outsider rect, .bundle rect { fill: #eceef1; stroke: #8b95a1 }
.absent rect { fill: #fff; stroke: #d1242f; stroke-dasharray: 4 3 }
.spare rect { fill: #fdebd0; stroke: #c26a00 }
.cable { fill: none; stroke-linecap: round }
.cable.plain { stroke: #6f86a3; stroke-opacity: .6 }
.cable.missing { stroke: #d1242f; stroke-width: 2.2; stroke-dasharray: 5 5 }
.cable.extra { stroke: #e58200; stroke-width: 3 }
.cable.varying { stroke: #6246c9; stroke-width: 2.2 }
.item.missing, .absent text { fill: #c01c28 }
.item.extra { fill: #a35700 }
</style>
