.caption {
  display: grid;
  padding: 0.7rem 0.75rem 0.5rem;
  background: var(--band);
  color: #b4bdd0;
  font-size: 0.8rem;
  line-height: 1.35;
}

.caption strong { color: white }
.has-dark strong { color: #ff8fae }

.lamp:hover { box-shadow: 0 0 0 3px #fff8 }

.lamp[aria-pressed="true"] {
  z-index: 1; /* Where columns stand close together, a lit lamp would cover it. */
  border: 2px solid var(--dark-patch);
  background: black;
  color: white;
  text-decoration: line-through;
}
