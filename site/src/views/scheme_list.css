.schemes { margin-top: 1.75rem }
.mixture, .schemes :global(.candidate) { overflow-wrap: anywhere }
