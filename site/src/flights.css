nav { display: grid; grid-template-columns: repeat(2, 1fr); gap: 0.25rem; padding: 0.6rem }

button {
  display: grid; justify-items: center; align-content: start; gap: 0.15rem;
  padding: 0.55rem 0.3rem; border-radius: 0.6rem; text-align: center; white-space: normal;
}
button:hover { background: #33245a }

canvas { width: 5.6rem; margin-bottom: 0.3rem; border-radius: 0.35rem }
strong { font: 700 0.9rem / 1.15 var(--font-heading) }
small { display: flex; align-items: center; gap: 0.4rem; color: var(--faded) }
span { display: flex }
.won :global(svg) { color: var(--gold); fill: var(--gold) }
