@import "stet/look";

/* Ink on paper, with one strong color that always marks the newcomer. */
@palette { color: #d12a5e; gray: warm; buttons: ink }

:root {
  --font-heading: "Iowan Old Style", "Palatino Linotype", Palatino, Charter, Georgia, serif;
  --radius: 0.5rem;

  /* The two halves that a comparison splits the newcomer's range into. */
  --strong-half: #c92557;
  --faint-half: light-dark(#f6c3cf, #6b2a3c);
}

h1, h2, h3 { overflow-wrap: anywhere }

.eyebrow {
  margin: 0;
  color: var(--muted-foreground);
  font-size: 0.75rem;
  font-weight: 600;
  letter-spacing: 0.08em;
  text-transform: uppercase;
}

.with-aside { display: grid; grid-template-columns: minmax(0, 1fr) 23rem; gap: 2rem 2.5rem; align-items: start }
.with-aside > div.stack { --gap: 2rem }
.alert { max-width: none; margin-bottom: 1.5rem }
@media (width < 60rem) {
  .with-aside { grid-template-columns: minmax(0, 1fr) }
}

.logo {
  flex: none;
  width: 1.75rem;
  height: 1.75rem;
  border-radius: 50%;
  background: repeating-radial-gradient(circle at 62% 42%, var(--primary-text) 0 2px, transparent 2.5px 4.5px, var(--primary-text) 5px);
}
.count {
  min-width: 1.125rem;
  padding-inline: 0.25rem;
  border-radius: 1rem;
  background: var(--strong-half);
  color: #fff;
  font-size: 0.6875rem;
  font-weight: 700;
  line-height: 1.125rem;
  text-align: center;
}
@media (width < 48rem) {
  nav a:has(.count) { position: relative }
  .count { position: absolute; top: 0.125rem; left: calc(50% + 0.5rem) }
}
.account-menu span { max-width: 12rem; overflow: hidden; text-overflow: ellipsis }

/* Signing in */
.sign-in { width: 100%; max-width: 24rem; margin-inline: auto }
.signed-out { visibility: hidden }
.sign-in-again { width: 26rem; border: 0; background: none; box-shadow: none }
.sign-in-again[open] { display: grid; gap: 1rem }
.sign-in-again > .row { order: -1 }
.sign-in-again::backdrop { background: var(--background) }
fieldset[name=code] { display: contents }

/* An address is all that tells two people of one name apart, so none of it is cut off. */
.address { overflow-wrap: anywhere; white-space: normal }

/* Entries, wherever they're listed */
.entry-row { flex-wrap: wrap }
.entry-row > div { display: grid; flex: 1 1 14rem; gap: 0.125rem; min-width: 0 }
.entry-row > .row { margin-inline-start: auto }
.entry-row :is(h3, p) { margin: 0; overflow-wrap: anywhere }
.entry-row h3 { font-size: 1rem }
.entry-row small { white-space: normal }
.entry-row form { margin-top: 0.75rem }

/* This stands where an entry's tag will be, once it's admitted. */
.blank-tag {
  display: grid;
  flex: none;
  align-self: start;
  place-items: center;
  width: 2.7rem;
  height: 2.7rem;
  border: 1.5px dashed var(--input);
  border-radius: 0.36rem;
  color: var(--muted-foreground);
}
.title-link { color: inherit; text-decoration: none }
.title-link:hover { color: var(--primary-text); text-decoration: underline }
.note { overflow-wrap: anywhere }

@media print {
  .shell > header { display: none }
}
