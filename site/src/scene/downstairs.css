.smile,
.frown {
  fill: none;
  stroke: #2a2140;
  stroke-width: 1.8;
  stroke-linecap: round;
}

.dust {
  fill: #f5efe2;
  opacity: 0;
}

@media (prefers-reduced-motion: no-preference) {
  .knocking .broom {
    animation: jab 240ms ease-in;
  }

  .knocking .dust {
    animation: fall 700ms ease-in;
  }

  .swinging {
    animation: swing 900ms ease-in-out;
  }

  .startled {
    animation: leap 260ms ease-out;
  }
}

@keyframes jab {
  from,
  20% {
    translate: 0 -10px;
  }
}

@keyframes fall {
  from {
    opacity: 1;
  }

  to {
    translate: 0 34px;
  }
}

@keyframes swing {
  15% {
    rotate: 5deg;
  }

  45% {
    rotate: -4deg;
  }

  75% {
    rotate: 2deg;
  }
}

@keyframes leap {
  35% {
    translate: 0 -9px;
  }
}
