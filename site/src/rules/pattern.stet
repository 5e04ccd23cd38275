// The carpets' designs. Each is drawn as its top left quarter, in the letters of its dyes, and the
// last row and column of the drawing are the carpet's two axes.
import ./carpet { Pattern }
import ./dye { Dye }
import ./grid { cell_count, column_of, columns, row_of, rows }

fn mirrored(quarter: Str) -> Pattern {
  lines = quarter.lines()
  List.filled_by(cell_count, cell => {
    (column, row) = (column_of(cell), row_of(cell))
    letter = lines[min(row, rows - 1 - row)][min(column, columns - 1 - column)]
    Dye.all.first_where(dye => dye.letter == letter) else panic("no dye has that letter")
  })
}

pub const medallion = mirrored("""
  wwwwwwwwww
  wgiigiigii
  wivvvvvvvv
  wivttimmmm
  wgvtimmmmg
  wivimmmmmm
  wivmmmmmmi
  wgvmmrmmiv
  wivmmmmivt
  wivmmmivtt
  wgvmmivttg
  wivmivttgg
  wivmivtggw
  wgvivttgwr
  """)

pub const garden = mirrored("""
  iiiiiiiiii
  irvrvrvrvr
  ivgwwwwwww
  irweeeeeet
  ivweereeet
  irwergreet
  ivweereeet
  irweeeeeet
  ivwevevevt
  irweeeeeet
  ivweemeetv
  irwemgmtvg
  ivweeetvgm
  irwttttgmv
  """)

pub const star = mirrored("""
  mmmmmmmmmm
  mvwvwvwvwv
  mwmmmmmmmm
  mvmggiiiii
  mwmgiiiiiv
  mvmiiitiii
  mwmiiiiiig
  mvmiviiigv
  mwmiiiigvt
  mvmiiggvtt
  mwmiigvttm
  mvmiigvtmg
  mwmigvtmgv
  mvmgvtmgvg
  """)

pub const kilim = mirrored("""
  vwvwvwvwvw
  wwwwwwwwww
  mmgmmmgmmm
  mgvgmgvgmg
  mmgmmmgmmm
  wwwwwwwwww
  tvvtvvtvvt
  iiiiiiiiim
  iiriiiiimv
  iiiiiiimvg
  iiiiiimvgw
  itiiimvgww
  tvtimvgwwt
  itimvgwwtv
  """)

pub const maze = mirrored("""
  eeeeeeeeee
  egvgvgvgvg
  evwwwwwwww
  egwttttttt
  evwtiiiiii
  egwtivvvvi
  evwtiviivi
  egwtivivvi
  evwtiviiii
  egwtivvvvg
  evwtiiiigm
  egwtttigmr
  evwwwtgmrg
  egwttgmrgv
  """)

pub const sunrise = mirrored("""
  wwwwwwwwww
  wrmrmrmrmr
  wmgvvvvvvv
  wrviiiiiii
  wmviviiiig
  wrviiiimim
  wmviiimmmr
  wrviimmrrr
  wmvimmrrvv
  wrvimrrvvg
  wmvmmrvvgg
  wrvmrrvggg
  wmvmrvvggg
  wrgmrvgggm
  """)

test "a design is mirrored from its quarter" {
  expect medallion[0..3] == [Dye.walnut, :walnut, :walnut]
  expect medallion[20] == :gold and medallion[36] == :gold and medallion[256] == :rose
  expect medallion == medallion.reversed()
}
