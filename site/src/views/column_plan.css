.plan { --strip-height: clamp(10rem, 18vw, 15rem); --lamp-size: 1.75rem }
.lamp { cursor: ew-resize; touch-action: none }
.lamp:hover { box-shadow: 0 0 0 3px #fff8 }

/* It lies over the other half of the road, so that she can watch the pavements as she drags. */
.readout {
  position: absolute;
  bottom: 1rem;
  padding: 0 0.4rem;
  border-radius: 3px;
  background: black;
  color: white;
  white-space: nowrap;
}

.readout.side-left { top: 1rem; bottom: auto }
