.scene {
  display: block;
  width: 100%;
  border: 5px solid #34305c;
  border-radius: 14px;
}

.noise {
  font: italic 700 19px var(--font-heading);
  text-anchor: middle;
  opacity: 0;
  animation: fade 450ms ease-in;
}

.tap {
  fill: #7a2338;
}

.knock {
  fill: var(--spark);
}

@keyframes fade {
  from {
    opacity: 1;
  }
}

.music path {
  fill: #7a2338;
}

@media (prefers-reduced-motion: no-preference) {
  .music path {
    opacity: 0;
    animation: drift 2.8s ease-out infinite;
  }

  .music path:nth-child(2) {
    --rise: 30px;
    animation-delay: 0.7s;
  }

  .music path:nth-child(3) {
    animation-delay: 1.4s;
  }

  .music path:nth-child(4) {
    --rise: 5px;
    animation-delay: 2.1s;
  }
}

@keyframes drift {
  15%,
  70% {
    opacity: 1;
  }

  to {
    translate: -85px var(--rise, -35px);
    rotate: -20deg;
  }
}
