svg { position: absolute; inset: auto 0 0; z-index: -1; width: 100%; height: 7rem; fill: #1c1220 }
.far { fill: #6b3035 }
.line { fill: none; stroke: #1c1220 }
.lit { fill: var(--limelight) }
