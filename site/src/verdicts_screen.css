.side { --tag-size: 0.65rem; display: inline-flex; gap: 0.5rem; align-items: center }
.stats { --column-width: 8rem; margin-bottom: 2rem }
