header { display: flex; align-items: baseline; justify-content: space-between; margin-bottom: 0.75rem }
h2 { margin: 0 }
header small { color: var(--muted-foreground) }
ol { margin: 0; padding: 0; list-style: none }
li { margin: 0; border-left: 3px solid transparent; transition: background 0.6s, border-color 0.6s }
.in-range { border-color: var(--strong-half); background: color-mix(in oklab, var(--strong-half) 5%, transparent) }

.rung { display: flex; gap: 0.75rem; align-items: center; padding: 0.4375rem 0.75rem 0.4375rem 0.25rem }
.place { flex: none; width: 2rem; color: var(--muted-foreground); font: 1.125rem var(--font-heading); text-align: center }
.podium { color: var(--foreground); font-size: 1.625rem; font-weight: 700 }

.bound { display: flex; margin: 0; gap: 0.375rem; align-items: center; padding: 0.375rem 0.75rem; color: var(--primary-text); font-size: 0.8125rem; font-weight: 600; overflow-wrap: anywhere }
