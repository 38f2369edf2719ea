svg {
  display: block;
  width: 100%;
  border-radius: 0.75rem;
}

.bus {
  transform-origin: 480px 175px;
  animation: pull-in 350ms ease-out;
}

@keyframes pull-in {
  from {
    opacity: 0;
    scale: 0.3;
  }
}

.hand {
  transition: rotate 350ms;
}

@media (prefers-reduced-motion) {
  .bus,
  .hand {
    animation: none;
    transition: none;
  }
}

.body {
  fill: #12885a;
}

[data-service="express"] .body {
  fill: #d63a36;
}

[data-service="minibus"] .body {
  fill: #2470c9;
}

text {
  fill: var(--sign-light);
  font-family: var(--font-sign);
  font-weight: 700;
  text-anchor: middle;
}

.number {
  font-size: 36px;
}

.terminus {
  font-size: 12px;
}
