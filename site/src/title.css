.title {
  position: absolute; inset: 0; overflow-y: auto; padding: clamp(0.5rem, 2.5vw, 3rem);
  display: grid; grid-template-columns: minmax(0, 26rem) minmax(0, 20rem); gap: 1rem;
  justify-content: space-between; align-content: safe center; align-items: center;
}

section { display: grid; gap: 1rem; padding: 1.75rem }
section > *, li, li p { margin: 0 }

h1 { font-size: clamp(2.2rem, 4vw, 3.2rem); line-height: 1; font-weight: 700 }
h1 em { display: block; color: var(--gold) }
.lede { font-size: 1.1rem }
.primary { min-height: 3rem; font-size: 1.1rem; font-weight: 600 }

ul { display: grid; gap: 0.8rem; padding: 0.4rem 0 0; list-style: none }
li { display: grid; grid-template-columns: 1.2rem 1fr; gap: 0.7rem; color: var(--faded) }
li :global(svg) { margin-top: 0.15rem; font-size: 1.2rem; color: var(--gold) }
strong { color: var(--ivory) }

/* There's no room for the carpet between the panels, so it moves up and they start below it. */
@media (max-width: 60rem) and (orientation: portrait), (max-width: 40rem) {
  .title { grid-template-columns: minmax(0, 30rem); justify-content: center; align-content: start; padding-top: 42dvh }
  section { padding: 1.25rem }
  :global(main:has(.title) .sky) { translate: 0 -34dvh; mask-image: linear-gradient(black 75%, transparent) }
}
