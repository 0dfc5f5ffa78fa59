.kinds { display: grid; grid-template-columns: 1fr 1fr; gap: 0.9rem }
.kinds button { min-height: 3rem; font-size: 1rem }

.kinds button[aria-pressed="true"] {
  color: var(--primary-text);
  border-color: var(--primary);
  background: color-mix(in srgb, var(--primary) 12%, var(--sheet));
  box-shadow: inset 0 0 0 1px var(--primary);
}

.new-nickname { font-weight: 500 }
