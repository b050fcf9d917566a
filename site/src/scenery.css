.scenery { fill: none; stroke: var(--ink); stroke-width: 2.2px }
.dark { fill: #3d3129 }
.red { fill: #c4583b }
.green { fill: #74906b }
.wood { fill: #c39a66 }
.skin { fill: #e9bd96 }
.pale { fill: #faf4e2 }
.eyes { stroke-width: 3.6px }
.windows { stroke: #fbe38a; stroke-width: 6px; stroke-linecap: butt }
