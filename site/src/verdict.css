.score { flex: none; width: 2.7rem; font: 700 1.25rem var(--font-heading); text-align: center }
div { flex: 1; min-width: 0 }
p { margin: 0; overflow-wrap: anywhere }
a { font-weight: 600; overflow-wrap: anywhere }
small { white-space: normal }
small :global(time) { white-space: nowrap }
