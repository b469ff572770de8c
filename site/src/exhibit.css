/* A tag is drawn in ems, so its font size scales all of it. */
.tag {
  --paper: #fdf8ee;
  display: grid;
  flex: none;
  place-items: center;
  width: 3em;
  height: 3em;
  border-radius: 0.4em;
  font-size: var(--tag-size, 0.9rem);
  print-color-adjust: exact;
}
.tag b {
  display: grid;
  place-items: center;
  min-width: 1.8em;
  height: 1.8em;
  border-radius: 1em;
  background: var(--paper);
  color: #16131a;
  font-variant-numeric: tabular-nums;
  line-height: 1;
}

.ink-0 { --ink: #16131a }
.ink-1 { --ink: #2a4fb8 }
.ink-2 { --ink: #d9622b }
.ink-3 { --ink: #17786c }
.ink-4 { --ink: #7440a8 }

.pattern-0 { background: repeating-radial-gradient(var(--ink) 0 0.17em, var(--paper) 0.19em 0.29em, var(--ink) 0.31em) }
.pattern-1 { background: repeating-conic-gradient(var(--ink) 0 14deg, var(--paper) 15deg 21.5deg, var(--ink) 22.5deg) }
.pattern-2 { background: repeating-linear-gradient(45deg, var(--ink) 0 0.24em, var(--paper) 0.26em 0.38em, var(--ink) 0.4em) }
.pattern-3 { background: repeating-conic-gradient(var(--ink) 0 25%, var(--paper) 0 50%) 0 0 / 0.75em 0.75em }
.pattern-4 { background: radial-gradient(var(--paper) 30%, var(--ink) 36%) 0 0 / 0.5em 0.5em }
.pattern-5 { background: repeating-radial-gradient(circle at 0 100%, var(--ink) 0 0.26em, var(--paper) 0.28em 0.42em, var(--ink) 0.44em) }

.byline { flex: 1; min-width: 0 }
.byline h3 { margin: 0; font-size: 1rem; line-height: 1.25 }
.byline small { display: block; color: var(--muted-foreground); overflow-wrap: anywhere }
