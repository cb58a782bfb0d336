/* This is narrow enough for the whole list to fit a window 1,024 pixels wide. */
.panel :global(.wrap:first-child) { min-width: 7rem }
