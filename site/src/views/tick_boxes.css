.tick-box { margin: 0; font-weight: 600; overflow-wrap: anywhere }
