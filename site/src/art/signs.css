text {
  fill: var(--ink);
  stroke: none;
  font: bold 32px Verdana, "DejaVu Sans", sans-serif;
  text-anchor: middle;
}

.goblin text { fill: #ffffff; }
