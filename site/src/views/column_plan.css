.plan { --strip-height: clamp(10rem, 18vw, 15rem); --lamp-size: 1.75rem }
.lamp { cursor: ew-resize; touch-action: none }
.lamp:hover { box-shadow: 0 0 0 3px #fff8 }

.readout {
  position: absolute;
  bottom: 1.2rem;
  padding: 0 0.4rem;
  border-radius: 3px;
  background: black;
  color: white;
  white-space: nowrap;
}
