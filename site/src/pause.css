/* On a phone that's on its side, the keys go two abreast to leave room for the buttons. */
@media (max-height: 30rem) {
  .pause { padding-block: 0.75rem }
  p, .keys { font-size: 0.875rem }
  .keys { display: grid; grid-template-columns: 1fr 1fr; column-gap: 1.5rem }
}
