<style>
svg { font: 11px sans-serif; fill: #2b2530 }
.page { fill: #fffdf9 }
.title { font: 26px serif }
.heading { font-size: 13px; font-weight: bold }
.note { font-size: 13px }
.label { text-anchor: middle; fill: #55505c }
.seat { font-size: 7px; text-anchor: middle; fill: #6f6a75 }
.number { text-anchor: middle; font-weight: bold }
.section { fill: none; stroke: #d5cfc4 }
.fixture { fill: none; stroke: #3d3a42; stroke-width: 5; stroke-linejoin: round }
.outline { fill: #3d3a42; fill-opacity: 0.04; stroke: #9a95a0; stroke-dasharray: 6 4 }
.curtain { fill: none; stroke: #9c1035; stroke-width: 6; stroke-linejoin: round }
.former { fill: none; stroke: #ecc6d0; stroke-width: 10; stroke-linejoin: round }
.track { fill: none; stroke: #9a95a0 }
.ruler { fill: none; stroke: #2b2530 }
.point { fill: #1769aa }
.lamp { fill: #ffd23f; stroke: #a87900; stroke-width: 1.5 }
.clear circle { fill: #cfe5dc }
.loses_dancing circle { fill: #c8451b }
.sees_lamp circle { fill: #f5bc32 }
.both circle { fill: #5b2a86 }
.loses_dancing .number, .both .number { fill: #fff }
</style>
