.page, main { display: flex; flex-direction: column; }
.page { min-height: 100dvh; outline: none; }
main { flex: 1; }
header { display: flex; gap: .25rem; align-items: center; padding: .35rem 1rem; }
h1 { margin-inline-end: auto; font-size: clamp(1rem, 4vw, 1.25rem); }

/* In a contrast theme the look gives a pressed button its colors, and the browser wouldn't undo ours. */
@media not (forced-colors: active) {
  header button { background: none; color: var(--wool); }
  header button:hover { background: var(--line); }
}

@variant sideways-phone {
  .duel {
    display: grid;
    grid-template: 1fr auto / minmax(0, 1fr) max(25rem, 47vw);
  }
}

@variant large-font-phone {
  header { flex-wrap: wrap; justify-content: center; padding-inline: 0; }
  h1 { flex-basis: 100%; text-align: center; }
}
