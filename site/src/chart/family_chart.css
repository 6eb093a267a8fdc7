svg { display: block; width: 100%; font-size: 13px }
path { fill: none }
.scope { margin: 0.4rem 0 0; font-size: 0.85rem; overflow-wrap: anywhere }

.kinship { stroke: var(--input); stroke-width: 1; opacity: 0.55 }
.ribbon { stroke: var(--tone); opacity: 0.7; stroke-dasharray: 1 1; animation: pour var(--flow) }
.earlier { opacity: 0.45 }
.pool { fill: var(--tone-text) }

@keyframes pour {
  from { stroke-dashoffset: 1 }
}

.tile rect { fill: var(--card); stroke: var(--input); transition: fill var(--flow) }
.tile text { fill: var(--foreground); font-variant-numeric: tabular-nums }
.tile-name { font-weight: 600 }
.tile-part { text-anchor: end }
.tile .tile-detail, .tile .tile-part { fill: var(--muted-foreground); font-size: 12px }

.waiting rect, .heir rect { stroke: var(--tone); stroke-width: 1.5 }
.heir rect { fill: color-mix(in oklab, var(--tone) 20%, var(--card)) }
.heir .tile-detail, .heir .tile-part { fill: var(--tone-text); font-weight: 600 }
.died rect { fill: var(--muted); stroke-dasharray: 4 3 }
.left-out rect { stroke-opacity: 0.5 }
.left-out .tile-name { fill: var(--muted-foreground); font-weight: 400 }
.remainder rect { fill: var(--tone-text); stroke: none }
.remainder .tile-name, .remainder .tile-detail { fill: var(--card) }

@media print {
  .ribbon { animation: none }
}
