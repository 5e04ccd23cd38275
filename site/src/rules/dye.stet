// The colors of wool, and how much a stitch of each one lifts. The magic is strongest in the gold.
pub table Dye | letter: u8 | lift: Int | color: Literal {
  madder      | 'm'        | 1         | "#b3263a"
  indigo      | 'i'        | 1         | "#27408f"
  walnut      | 'w'        | 1         | "#4a1d2e"
  emerald     | 'e'        | 1         | "#1c7a58"
  rose        | 'r'        | 1         | "#e87c86"
  ivory       | 'v'        | 1         | "#f6ead0"
  turquoise   | 't'        | 1         | "#35bfc0"
  gold        | 'g'        | 3         | "#f5b731"
}
