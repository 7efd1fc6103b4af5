.welcome { display: grid; gap: 2rem; min-height: 100dvh; align-items: center; padding-bottom: 2rem }

.pitch {
  display: grid;
  gap: 1.25rem;
  align-content: center;
  align-self: stretch;
  padding: clamp(1.5rem, 6vw, 6rem);
  color: #fff7ed;
  background:
    radial-gradient(90% 22% at 85% 100%, #3b1608 98%, transparent 100%),
    radial-gradient(80% 17% at 10% 100%, #571f0a 98%, transparent 100%),
    linear-gradient(#6b240c, #a8430f 70%, #e08a2e);
}

.pitch h1 {
  margin: 1rem 0 0;
  color: inherit;
  font-size: clamp(2rem, 4.2vw, 3.5rem);
  line-height: 1.1;
}

.pitch > p { max-width: 32rem; font-size: 1.125rem }
.pitch ul { display: grid; gap: 0.75rem; margin: 0 0 4rem; padding: 0; list-style: none }
.pitch li, .wordmark { display: flex; gap: 0.75rem; align-items: center }
.wordmark { font-weight: 600 }

@media (min-width: 56rem) {
  .welcome { grid-template-columns: 1.2fr 1fr; padding: 0 2rem 0 0 }
}

/* On a phone the form has to be near the top. */
@media (width < 56rem) {
  .welcome { align-content: start }
  .welcome :global(.sign-in) { width: calc(100% - 2rem) }
  .pitch { padding-bottom: 5.5rem }
  .pitch ul { display: none }
}
