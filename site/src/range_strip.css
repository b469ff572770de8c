.strip { display: flex; gap: min(3px, 20% / var(--places)) }
.strip span {
  min-width: 0;
  display: grid;
  flex: 1;
  place-items: center;
  height: 1.875rem;
  border-radius: 3px;
  background: var(--muted);
  color: var(--muted-foreground);
  transition: background 0.6s, color 0.6s;
}
.strip .strong { background: var(--strong-half); color: #fff }
.strip .faint { background: var(--faint-half); color: var(--foreground) }
.strip b { font-size: 0.75rem; font-weight: 600 }

/* In a long ranking, the places are too narrow for their numbers. */
.packed b { display: none }
@media (width < 48rem) {
  .crowded b { display: none }
}
