.strip, .key { print-color-adjust: exact }

/* A high-contrast theme would repaint the dark. Only the key's words follow it. */
.strip, .key i, .bands { forced-color-adjust: none }

@media (forced-colors: active) {
  .bands { color: CanvasText }
}

.strip { position: relative; background: var(--band); user-select: none }

/* drawing/spacing and drawing/plan count on a plan's least length and breadth. */
.upright { height: clamp(19rem, 44vh, 32rem) }
.level { height: var(--strip-height, 8rem) }
.strip > * { position: absolute }
svg { width: 100%; height: 100% }

.band { fill: var(--band); fill-rule: evenodd }
.edge, .centre-line { fill: none; stroke: #fff5; vector-effect: non-scaling-stroke }
.centre-line { stroke: #fff3; stroke-dasharray: 6 9 }
.house { fill: #252e42 }
.front { fill: var(--lamplight) }

.spot, .patch { display: flex; align-items: center; justify-content: center }
.spot > :global(*) { flex: none }

/* A marker stands in the road, against its kerb, where it can't cover a dark patch. */
.kerb-left { --inward: calc(var(--lamp-size) / 2 + 2px) }
.kerb-right { --inward: calc(var(--lamp-size) / -2 - 2px) }
.distance { --inward: 0.35rem }
.upright .spot { margin-left: var(--inward) }
.level .spot { margin-top: var(--inward) }
.other-lantern { --lamp-corners: 0 }

.patch {
  border: 1px solid var(--dark-patch);
  background: repeating-linear-gradient(45deg, var(--dark-patch) 0 1.5px, #3a1226 1.5px 5px);
}

.patch span, .distance span {
  padding: 1px 2px;
  border-radius: 2px;
  background: var(--band);
  color: #c3cbdb;
  font-size: 0.65rem;
  line-height: 1;
  white-space: nowrap;
}

/* A patch's length is written in the gardens, where no column can cover it. */
.patch span { position: absolute; margin: 2px; color: white; font-weight: 600 }
.upright .side-left span { right: 100% }
.upright .side-right span { left: 100% }
.level .side-left span { bottom: 100% }
.level .side-right span { top: 100% }
.distance span { padding-block: 0; font-size: 0.6rem }
.upright .distance span { rotate: -90deg }

.key {
  font-family: var(--font-sans);
  display: flex;
  flex-wrap: wrap;
  align-items: center;
  gap: 0.4rem 1.25rem;
}

.key > span { display: flex; align-items: center; gap: 0.4rem }
.key i { width: 1.4rem; height: 0.85rem }
.lit-front { border-bottom: 3px solid var(--lamplight); background: #252e42 }
.key .square-marker { flex: none; width: 0.85rem; border: 1px solid #5c4813; background: #fffbea }
.bands { display: flex; font-size: 0.65rem }
.bands span { width: 1.7rem; border-top: 0.55rem solid var(--band, transparent) }
