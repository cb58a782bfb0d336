.schemes { margin-top: 1.75rem }
.mixture { overflow-wrap: anywhere }
