.welcome {
  display: grid;
  grid-template-columns: minmax(0, 34rem) minmax(0, 24rem);
  gap: 2rem 4rem;
  place-content: center;
  align-items: center;
  min-height: 100dvh;
  padding: 1.25rem;
}
.pitch, .waiting-room { display: grid; gap: 0.75rem }
h1, p { margin: 0 }
.pitch h1 { margin-top: 1rem; font-size: clamp(2rem, 5vw, 3rem); line-height: 1.05 }
.pitch h1 + p { color: var(--muted-foreground); font-size: 1.125rem }

.waiting-room { max-width: 34rem; margin-inline: auto; padding: 4rem 1.25rem }
.waiting-room h1 { margin-top: 1rem }

/* The illusion needs black, white and a gray between them, whatever the color scheme. */
.cafe-wall { display: grid; gap: 2px; overflow: hidden; border: 2px solid #8a8a8a; border-radius: var(--radius); background: #8a8a8a }
.cafe-wall div { height: 32px; background: linear-gradient(90deg, #16131a 50%, #fff 0) 0 0 / 68px }

@media (width < 52rem) {
  .welcome { grid-template-columns: minmax(0, 24rem) }
  .cafe-wall div:nth-child(n + 5) { display: none }
}
