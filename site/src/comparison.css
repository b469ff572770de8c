h1, h2, p, hgroup { margin: 0 }
#comparison { display: grid; gap: 1.25rem; padding: clamp(0.875rem, 3vw, 1.75rem) }
h1 { font-size: clamp(1.5rem, 3vw, 2.125rem) }

/* The two sides share their rows, so that titles and buttons line up whatever their lengths. */
.pair { position: relative; display: grid; grid-template-columns: repeat(2, minmax(0, 1fr)); gap: 0 clamp(0.5rem, 2vw, 1rem) }
.contender {
  --tag-size: 0.8rem;
  display: grid;
  grid-row: span 6;
  grid-template-rows: subgrid;
  grid-template-columns: minmax(0, 1fr);
  gap: 0;
  justify-items: center;
  padding: clamp(0.625rem, 2vw, 1.25rem);
  border: 2px solid transparent;
  border-radius: var(--radius);
  background: var(--muted);
  text-align: center;
}
.contender h2 { margin-top: 0.75rem; font-family: var(--font-heading); font-size: clamp(1.125rem, 2.2vw, 1.5rem); line-height: 1.15 }
.contender .eyebrow { margin-bottom: 0.75rem }
.newcomer { color: var(--primary-text) }
.contender small { color: var(--muted-foreground); overflow-wrap: anywhere }
.contender .note { margin-top: 0.5rem; font-size: 0.875rem }
.contender button, .my-vote { justify-self: stretch; width: auto; min-height: 2.75rem; margin: 1rem 0 0 }
.contender button { height: auto; padding-block: 0.375rem; white-space: normal }
.contender.chosen { border-color: var(--foreground) }
.my-vote { display: flex; gap: 0.375rem; align-items: center; justify-content: center; font-weight: 600 }

.versus {
  position: absolute;
  top: clamp(2.5rem, 5vw, 3.125rem);
  left: 50%;
  display: grid;
  place-items: center;
  width: 2.5rem;
  height: 2.5rem;
  translate: -50%;
  border-radius: 50%;
  background: var(--card);
  font: italic 1.125rem var(--font-heading);
}

.pass { justify-self: center; margin: 0 }

.progress { display: flex; flex-wrap: wrap; gap: 0.25rem 0.75rem; align-items: center; justify-content: center; text-align: center }
.progress b + span { color: var(--muted-foreground) }
.seats { display: flex; gap: 0.25rem }
.seats i { width: 1rem; height: 1rem; border: 2px solid var(--foreground); border-radius: 50%; transition: background 0.4s }
.seats .taken { background: var(--foreground) }

.stakes { display: grid; gap: 0.625rem; padding-top: 1.25rem; border-top: 1px solid var(--border) }
.stakes h2 { font-size: 1.125rem }
.outcomes { display: flex; flex-wrap: wrap; gap: 0.25rem 1.5rem; font-size: 0.875rem }
.outcomes p::before { content: ""; display: inline-block; width: 0.7em; height: 0.7em; margin-right: 0.5em; border-radius: 2px }
.if-won::before { background: var(--strong-half) }
.if-lost::before { background: var(--faint-half) }
