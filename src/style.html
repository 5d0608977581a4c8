<style>
text { font: 13px Helvetica, Arial, "Liberation Sans", sans-serif; fill: #22303c; }
.page { fill: #f7f5f0; }
.title { font-size: 22px; font-weight: bold; }
.heading { font-size: 14px; font-weight: bold; }
.panel { fill: #fff; stroke: #d5d1c6; }
.guide { fill: none; stroke: #dcd9d0; }
.group { font-weight: bold; }
.quiet, .small { fill: #68727c; }
.small { font-size: 11px; }
.lost { fill: #8b9198; }
.cross { fill: none; stroke: #8b9198; stroke-width: 1.5; }
.right { text-anchor: end; }
.centered { text-anchor: middle; }
.required { fill: #c22f2f; font-weight: bold; }
.repeats { fill: #fff; stroke: #3f6c99; }
.folded { fill: #dcefe9; }
.unfilled { color: #c22f2f; }
.squeezed { color: #bd5d00; }
.contested { color: #a3328c; }
.clashing { color: #6b3fc4; }
.tint { fill: currentColor; fill-opacity: 0.1; }
.flag { fill: currentColor; }
.message { fill: #fff; font-size: 12px; }
.single { color: #7b8794; stroke-width: 1.4; }
.repeating { color: #3f6c99; stroke-width: 3.2; }
.squeezed .wire { stroke-width: 3.2; stroke: #dd8420; }
.wire { fill: none; stroke: currentColor; }
.tip { fill: currentColor; }
.band { fill: #58b39a; fill-opacity: 0.35; stroke: #3d9a80; stroke-opacity: 0.5; }
.band-label { fill: #1b5c4a; font-size: 11px; }
.join { color: #5b4bb0; }
.split { color: #14748a; }
.lookup { color: #7a6210; }
.constant { color: #4c5661; }
.box { fill: #fff; stroke: currentColor; stroke-width: 1.4; }
.constant .box { fill: #e9e8e4; }
.keyword { fill: currentColor; font-size: 12px; font-weight: bold; }
.note { font-size: 12px; }
</style>
