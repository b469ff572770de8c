/* This stays in view however far the screen is scrolled. */
.notice {
  position: sticky;
  top: 0;
  z-index: 30;
  display: flex;
  flex-wrap: wrap;
  gap: 0.5rem 0.75rem;
  align-items: center;
  justify-content: center;
  padding: 0.875rem 1rem;
  text-align: center;
}
#call { background: var(--strong-half); color: #fff; font-size: 1.25rem }
#call .button { min-height: 2.75rem; border: 0; background: #fff; color: #16131a; font-weight: 600 }
#ran-out { border-bottom: 2px solid var(--strong-half); background: var(--faint-half) }

@media (width < 48rem) {
  #call .button { flex-basis: 100% }
}
@media (prefers-reduced-motion: no-preference) {
  #call { animation: beckon 0.6s 6 alternate }
}
@keyframes beckon { to { background: #6d0f2d } }
@media print {
  .notice { display: none }
}

#attendance { flex-wrap: nowrap; justify-content: space-between; margin-bottom: -1rem; padding: 0.625rem 1rem }
#attendance p { margin: 0 }
#attendance button { flex: none }
