.limb {
  fill: none;
  stroke-linecap: round;
  stroke-linejoin: round;
}

.leg {
  stroke: #2a2140;
  stroke-width: 8;
}

.arm {
  stroke: #b9744d;
  stroke-width: 6;
}

@media (prefers-reduced-motion: no-preference) {
  .stepping .kick {
    transform-origin: 5px -66px;
    animation: kick 260ms ease-out;
  }

  .stepping .body {
    animation: dip 260ms ease-out;
  }

  .jolted {
    animation: jolt 220ms ease-out;
  }
}

@keyframes kick {
  45% {
    rotate: -26deg;
  }
}

@keyframes dip {
  from {
    translate: 0 5px;
  }
}

@keyframes jolt {
  30% {
    translate: 0 -7px;
  }
}
