path { fill-rule: evenodd; stroke-linecap: round; stroke-linejoin: round }

.body { fill: var(--tint); stroke: var(--tint-dark); stroke-width: 1.1 }
.facet { fill: var(--tint-light) }
.engraving { fill: none; stroke: var(--tint-dark); stroke-width: 1 }
.dust { fill: #8d8069; opacity: .16 }
.gloss { fill: none; stroke: #fff; stroke-width: 1.6; opacity: .9 }
.sample { fill: none; stroke: currentColor; stroke-width: 1.6 }
.gap { fill: #3b2f2226; stroke: var(--gap-color, #3b2f22); stroke-width: 1; stroke-dasharray: 2 2.2; opacity: .7 }

.blank {
  fill: color-mix(in srgb, var(--tint) var(--blank-strength, 30%), #efe7d6);
  stroke: var(--tint-dark);
  stroke-width: .7;
  stroke-dasharray: var(--blank-dashes, 1.6 1.6);
}

.sparkle { fill: #fff; stroke: #e0b040; stroke-width: .4; animation: twinkle 2.4s ease-in-out infinite }

@keyframes twinkle { 50% { transform: scale(.55) rotate(25deg) } }
