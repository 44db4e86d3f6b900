<style>
text { font-family: Helvetica, Arial, sans-serif; fill: #20242c }
.bold { font-weight: bold }
.quiet { fill: #626a78 }
.warning { fill: #b3141f }
.label { paint-order: stroke; stroke: #fff; stroke-width: 3; stroke-linejoin: round }
.paper { fill: #fff }
.band { fill: #f1f2f5 }
.alert { fill: #fdeeee; stroke: #b3141f }
.ink { fill: #20242c }
.grid { stroke: #20242c; stroke-opacity: .08 }
.rule { stroke: #8a92a0; stroke-width: .8 }
.stage { fill: #f7f3ea; stroke: #6f6450; stroke-width: 1.5 }
.bar { stroke: #4a5160; stroke-width: 4; stroke-linecap: round }
.empty { fill: #fff; stroke: #4a5160 }
.screen { fill: #13795b; fill-opacity: .35; stroke: #13795b; stroke-width: 5; stroke-linejoin: round }
.screen-name { fill: #0d5c45 }
.left { fill: #ffb52e; stroke: #a86400 }
.right { fill: #7dbcff; stroke: #1c5fb0 }
.pool { fill-opacity: .22; stroke-opacity: .6; stroke-width: .7 }
.beam { fill-opacity: .12; stroke-opacity: .4; stroke-width: .6 }
.aim { stroke-width: .9; stroke-dasharray: 4 3 }
.person { fill: #20242c; stroke: #20242c; stroke-width: 1.5 }
.person.short { fill: #b3141f; stroke: #b3141f }
.reach { fill: none; stroke-width: .8 }
.person.reach.short { fill: none; stroke-dasharray: 3 2; stroke-width: 1.5 }
</style>
