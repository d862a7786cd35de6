.portrait { display: block; width: 100%; height: auto; transition: opacity 0.4s, filter 0.4s }
.machine { transform-origin: 60px 75px }
.lid { transform-origin: 60px 67px; transition: scale 0.45s ease-in-out }
.wallpaper { transition: opacity 0.3s }

.closed { opacity: 0.6; filter: grayscale(1) }
.closed .lid { scale: 1.2 0.08 }
.closed .wallpaper { opacity: 0 }

.bezel { fill: #1d1f24; stroke: var(--shell); stroke-width: 1.5 }
.deck { fill: var(--shell) }
.notch { fill: #0003 }
.sky { fill: oklch(0.88 0.08 calc(var(--hue) + 25)) }
.sun { fill: #fffbea }
.far { fill: oklch(0.7 0.13 var(--hue)) }
.near { fill: oklch(0.5 0.12 calc(var(--hue) - 15)) }
.pen { stroke: #e9a23b; stroke-width: 3; stroke-linecap: round }

.finish-silver { --shell: #b9bec6; --hue: 195 }
.finish-slate { --shell: #6b7584; --hue: 265 }
.finish-ink { --shell: #454955; --hue: 5 }
.finish-sand { --shell: #cdb795; --hue: 65 }
.finish-sage { --shell: #9db79f; --hue: 145 }
.finish-sky { --shell: #93b4d3; --hue: 235 }
.finish-coral { --shell: #dd9683; --hue: 35 }
.finish-plum { --shell: #92769f; --hue: 315 }

@media (prefers-reduced-motion) {
  .lid { transition: none }
}
