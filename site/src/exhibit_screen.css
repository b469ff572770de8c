.label { --tag-size: clamp(1.75rem, 5vw, 2.75rem); display: flex; gap: clamp(1rem, 3vw, 2rem); align-items: center }
.label > div { min-width: 0 }
.label h1 { margin: 0.25rem 0; font-size: clamp(1.625rem, 4vw, 2.5rem); line-height: 1.1 }
.label p { margin: 0; overflow-wrap: anywhere }
.label .note { margin-top: 0.5rem }
.maker { color: var(--muted-foreground) }
.row :global(.badge) { padding: 0.375rem 0.75rem; font-size: 1rem; font-weight: 600 }

#placement ol { display: grid; gap: 1rem; margin: 0 0 1rem; padding: 0; list-style: none }
.step { margin: 0 }
.step p { margin: 0 0 0.375rem; max-width: none; overflow-wrap: anywhere }

@media print {
  main > :not(.label), main > :global(section) { display: none }
  .label { padding: 2rem; border: 1px dashed gray; font-size: 1.25rem }
}
