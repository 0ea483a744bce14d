.vessel { --steel: light-dark(#3c5661, #a5bfc9) }
.hull { fill: light-dark(#fff, #1c2d35) }
.behind { stroke: var(--steel); stroke-opacity: 0.4 }
.murk { fill: #8a6a2c }

.wall, .cone {
  stroke: var(--steel);
  stroke-width: 2.5;
  stroke-linecap: round;
  stroke-linejoin: round;
}

.wall { fill: none }
.fitting { fill: none; stroke: var(--steel); stroke-width: 4; stroke-linejoin: round }
.mesh { fill: none; stroke: var(--steel); stroke-width: 4; stroke-dasharray: 3 1.6 }
.spokes { stroke: var(--steel); stroke-width: 1.5 }
.gas { fill: #4db8f0; opacity: 0.2 }
.mark { fill: #093546; font-size: 13px; font-weight: 700; text-anchor: middle }
.riser { stroke: #e08a1e; stroke-width: 8 }
.casing { fill: #e08a1e; stroke: #7a4504; stroke-width: 2 }
.impeller { fill: none; stroke: #fff; stroke-width: 2.5; stroke-linecap: round }

.spray {
  fill: none;
  stroke: #3aaed3;
  stroke-width: 2.5;
  stroke-linecap: round;
  stroke-dasharray: 3 5;
}

.sturgeon { fill: #1b3441 }
.carrier { fill: none; stroke: #fff; stroke-width: 1.8 }
.bubble { fill: #fff }
.off { filter: grayscale(1); opacity: 0.5 }
.off .riser { display: none }
.still .spray { display: none }
.still :not(.sturgeon) { animation-play-state: paused }

@media (prefers-reduced-motion: no-preference) {
  .drum { animation: turn 9s linear infinite }
  .impeller { animation: turn 1.2s linear infinite }
  .spray { animation: pour 0.5s linear infinite }
  .sturgeon { animation: swim 3.5s ease-in-out infinite alternate }
  .carrier { animation: tumble 1.6s ease-in-out infinite alternate }
  .bubble { animation: rise 1.5s linear infinite }
}

@keyframes turn { to { transform: rotate(1turn) } }
@keyframes pour { to { stroke-dashoffset: -8 } }
@keyframes swim { from { transform: translate(-7px, 1px) } to { transform: translate(7px, -1px) } }
@keyframes tumble { from { transform: translate(-2px, 3px) } to { transform: translate(2px, -4px) } }
@keyframes rise { to { transform: translateY(-26px); opacity: 0.2 } }
