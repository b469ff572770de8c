main > :global(*) { margin: 0; padding-top: 0; border: 0 }
.stage { display: grid; grid-template-columns: minmax(0, 1fr); gap: 2rem }
.alert { margin: 0 0 -1rem }
.stage h2 { margin-bottom: 0.25rem }
.stage header { display: flex; align-items: baseline; justify-content: space-between }

#lull { --tag-size: 3rem; display: grid; gap: 0.75rem; justify-items: center; padding: 3rem 1.5rem; text-align: center }
#lull h1, #lull p { margin: 0; overflow-wrap: anywhere }
#lull h1 { font-size: 2.125rem; line-height: 1.1 }
#lull .muted { max-width: 30rem; text-wrap: balance }

/* In one column, the ranking comes straight after the comparison. */
@media (width < 60rem) {
  .stage { display: contents }
  #latest, #queue { order: 1 }
}
