form :global([role=combobox]) { width: 100% }

/* A long name would otherwise push its address out of sight. */
#present-partner, form :global([role=option]) { overflow-wrap: anywhere; white-space: normal }
