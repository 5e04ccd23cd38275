.landing { width: min(57rem, 100vw - 1rem); max-width: none; padding: 1.25rem; grid-template-columns: auto 1fr; gap: 2rem; align-items: center }
.landing[open] { display: grid }

canvas { height: min(33rem, 100dvh - 6rem); margin: 0; border-radius: 0.5rem }

.report { display: grid; gap: 1rem; margin: 0 }
.report > * { margin: 0 }
.report > .eyebrow { margin-bottom: -0.8rem }
.report h2 { font: 700 2.1rem / 1.2 var(--font-heading); outline: none }

.share { color: var(--faded) }
.share strong { font: 700 3.4rem / 1 var(--font-heading); color: var(--gold) }

dl { display: flex; gap: 2rem; padding: 0.7rem 0; border-block: 1px solid var(--hairline) }
dl div { display: grid }
dt { color: var(--faded); font-weight: 400 }
dd { margin: 0; font-size: 1.3rem; font-weight: 600 }

ul { display: grid; gap: 0.45rem; padding: 0; list-style: none }
li { display: flex; align-items: center; gap: 0.6rem; margin: 0; color: var(--faded) }
li span { display: flex; font-size: 1.3rem }
li.met { color: var(--ivory) }
li.met :global(svg) { color: var(--gold); fill: var(--gold) }

@media (max-width: 44rem) and (orientation: portrait) {
  .landing { grid-template-columns: 1fr; gap: 1rem; padding: 1rem }
  canvas { height: 34dvh; justify-self: center }
}

@media (max-width: 44rem), (max-height: 30rem) {
  .report { gap: 0.6rem }
  .report > .eyebrow { margin-bottom: -0.5rem }
  .report h2 { font-size: 1.5rem }
  .share strong { font-size: 2.2rem }
}

@media (max-height: 30rem) {
  .landing { max-height: calc(100dvh - 1rem); padding-block: 0.75rem }
  .report { gap: 0.5rem }
  dl { padding: 0.3rem 0 }
  ul { gap: 0.15rem }
}
