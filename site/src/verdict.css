li { --tag-size: 0.8rem }
div { flex: 1; min-width: 0 }
p { margin: 0; overflow-wrap: anywhere }
a { font-weight: 600; overflow-wrap: anywhere }
small { white-space: normal }
small :global(time) { white-space: nowrap }
