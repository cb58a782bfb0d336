/* A long name has to break, or it would push the figures off the sheet. */
span { display: inline-block; max-width: 13rem; overflow-wrap: break-word }
