// The colors of wool, and how much a stitch of each one lifts. The magic is strongest in the gold.
pub table Dye | lift: Int | color: Literal {
  madder      | 1         | "#b3263a"
  indigo      | 1         | "#27408f"
  walnut      | 1         | "#4a1d2e"
  emerald     | 1         | "#1c7a58"
  rose        | 1         | "#e87c86"
  ivory       | 1         | "#f6ead0"
  turquoise   | 1         | "#35bfc0"
  gold        | 3         | "#f5b731"
}
