.scene {
  display: block;
  width: 100%;
  border: 5px solid #34305c;
  border-radius: 14px;
}

.noise {
  font: italic 700 19px var(--font-heading);
  text-anchor: middle;
  opacity: 0;
  animation: fade 450ms ease-in;
}

.tap {
  fill: #7a2338;
}

.knock {
  fill: var(--spark);
}

@keyframes fade {
  from {
    opacity: 1;
  }
}
