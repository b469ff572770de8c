.side { --tag-size: 0.65rem; display: inline-flex; gap: 0.5rem; align-items: center }
