.fan { width: 100%; max-width: 50rem; height: auto; margin-inline: auto; display: block }
g { --strength: 16%; cursor: pointer }
g.entrant { --strength: 32% }
g:hover { --strength: 48% }
g.traced { --strength: 100% }
path { fill: color-mix(in srgb, var(--ink) var(--strength), var(--background)); stroke: var(--background); stroke-width: 1.5 }
text { fill: var(--foreground); font: 13px var(--font-heading); text-anchor: middle; dominant-baseline: central }
.traced text { fill: var(--background) }
.hub { fill: var(--muted-foreground); font-style: italic }
.branch-0 { --ink: light-dark(#8a3530, #e39a93) }
.branch-1 { --ink: light-dark(#38607a, #8fbbd6) }
.branch-2 { --ink: light-dark(#8a6415, #dcb868) }
.branch-3 { --ink: light-dark(#46683f, #9cc493) }
.branch-4 { --ink: light-dark(#6b4a78, #c3a2d1) }
.branch-5 { --ink: light-dark(#5f574e, #bfb5aa) }
