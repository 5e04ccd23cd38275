// The courses. Course.from_chart says what the letters mean.
import ./course { Course }

pub const palace_gate = Course.from_chart("""
  ..o.....o..
  .....T.....
  ...........
  .o.......o.
  ...........
  ...........
  .......*...
  ....O......
  ...........
  .........o.
  ...........
  o..........
  ...*...o...
  ...........
  ...........
  ..........O
  .O.........
  .....*.....
  ...........
  ...........
  ...o...o...
  ...........
  ...........
  .....G.....
  """)

pub const alleys = Course.from_chart("""
  .......O...O.......
  .........T.........
  ...................
  .......o...o.......
  Ooooooooo..o.......
  o..........o.......
  o*.........o.......
  o..........o.......
  Oooooooo...o..OoooO
  .......o...o..o.*.o
  .......o...o..o...o
  .......o...oooo...o
  .......o..........o
  .......o..........o
  .......o...oooooooO
  .Ooooooo...o.......
  .o.........o.......
  .o*........o.......
  .o.........o.......
  .Ooooooo...o.......
  .......o...o.......
  .......O...O.......
  ...................
  ...................
  .........G.........
  """)

pub const needle = Course.from_chart("""
  ....o.....o......
  .......T.........
  .................
  ..........o......
  ...o.............
  .................
  .........*.......
  .....o...........
  ............O....
  .................
  ..O..............
  ......*..o.......
  .................
  .................
  ....o......o.....
  .................
  .......*.........
  .................
  ooooooO.OoooooooO
  o................
  o................
  o...........*....
  o................
  o....o...o.......
  .................
  .................
  .......G.........
  """)

pub const simoom = Course.from_chart("""
  ......o.....o....
  .........T.......
  .................
  ..o...........o..
  >>>>>>>>>>>>>>>>>
  >>>>>>>>>>>o>>>>>
  >>>>>>>>>>>>>>>>>
  .*.....o.........
  ..............O..
  ..o..vvvvv.......
  .....vvvvv.......
  .....vvvvv..o....
  ....Ovvvvv.......
  <<<<<<<<<<<<<<<<<
  <<<<<<o<<<<<<<<*<
  <<<<<<<<<<<<<<<<<
  ...o.......o.....
  ........*........
  .................
  >>>>>>>>>>>>>>>>>
  >*>>>>>>>>>o>>>>>
  >>>>>>>>>>>>>>>>>
  .................
  .....o.....o.....
  .................
  ........G........
  """)

pub const labyrinth = Course.from_chart("""
  OoooooooOoooooooO
  o.......o.......o
  o.*.....o.....T.o
  o.......o.......o
  oooooo..o..oooooo
  o...o...........o
  o.*.o.........*.o
  o...o...........o
  o...o...ooooooooO
  o.......o.......o
  o.......o.....*.o
  o.......o.......o
  o...ooooO...ooooo
  o...............o
  o...............o
  o...............o
  Ooooooo...ooo...o
  ......o...o.o.*.o
  ......O...O.OoooO
  .................
  .................
  ........G........
  """)

pub const dawn = Course.from_chart("""
  .........o.....o..
  ............T.....
  ..................
  ......O...........
  <<<<<<<<<<<<<<<<<<
  <<<<<<<<<o<<<<<<<<
  ..*...............
  ..................
  ooooo...oooooooooO
  ..................
  ...........o......
  ..O...............
  .......vvvvv...*..
  .......vvvvv......
  .......vvvvv......
  Ooooooooooo...oooo
  ..................
  >>>>>>>>>>>>>>>>>>
  >>>*>>>>>>>>>>o>>>
  >>>>>>>>>>>>>>>>>>
  ........o.........
  ..................
  ooo...ooooooO.Oooo
  ..................
  ..................
  .......O.......*..
  ..................
  ...........o......
  ..o...............
  ..................
  ......G...........
  """)
