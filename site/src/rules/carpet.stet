// The carpet, and the stitches that have been pulled out of it. Nothing else can move a stitch.
import ./dye { Dye }
import ./grid { Cell, cell_count }

// The color of each cell, as it came off the loom.
pub type Pattern = List<Dye> where it.size == cell_count

// A stitch that has left the carpet, and now makes up one yard of one thread.
pub data Loose { cell: Cell, dye: Dye, thread: Int, yard: Int }

pub type Carpet {
  pub readonly pattern: Pattern,
  pub readonly cells: List<Dye?>,
  // These are in the order in which they left, whichever thread took them.
  pub readonly loose: List<Loose>,
  pub readonly seat: Cell,
}
  claim @cells.size == cell_count
  // Every stitch is either in the carpet or in a thread, and is there just once.
  claim every cell: Cell {
    @loose.count(stitch => stitch.cell == cell) == if @cells[cell] is none { 1 } else { 0 }
  }
  claim @cells.count(dye => dye is not none) + @loose.size == cell_count
  // Wherever a stitch is, it has its original color.
  claim every cell: Cell { @cells[cell] is none or @cells[cell] == some(@pattern[cell]) }
  claim every stitch in @loose { stitch.dye == @pattern[stitch.cell] }
  // The rider never sits on a hole.
  claim @cells[@seat] is not none
  // This covers a method that's added later too.
  claim every method { @follows(old self) }

// Whether a carpet has the design that it had before, and its stitches have only left after those
// that were out, or come back from the end of that order.
pub spec fn Carpet.follows(self, before: Carpet) -> Bool {
  @pattern == before.pattern
    and (@loose.starts_with(before.loose) or before.loose.starts_with(@loose))
}

pub fn Carpet.new(pattern: Pattern, seat: Cell) -> Carpet {
  claim result.pattern == pattern and result.seat == seat and result.loose.is_empty()

  Carpet { pattern, cells: pattern.map(dye => some(dye)), loose: [], seat }
}

pub fn Carpet.is_woven(self, cell: Cell) -> Bool { @cells[cell] is not none }

// Moves the rider, unless there's nothing there to sit on.
pub fn Carpet.sit(edit self, cell: Cell) {
  claim @seat == if @is_woven(cell) { cell } else { old @seat }
  claim @pattern == old @pattern and @cells == old @cells and @loose == old @loose

  if @is_woven(cell) { @seat = cell }
}

// Pulls a stitch out and onto the end of a thread. The one under the rider is held down.
pub fn Carpet.pull(edit self, cell: Cell, thread: Int, yard: Int) {
  spec can_go = old @is_woven(cell) and cell != old @seat
  claim if can_go {
    @loose == old @loose + [Loose { cell, dye: @pattern[cell], thread, yard }]
      and @cells == (old @cells).with_item_at(cell, none)
  } else {
    identical(self, old self)
  }

  claim @pattern == old @pattern and @seat == old @seat

  dye = @cells[cell] else return
  if cell == @seat { return }
  @cells[cell] = none
  @loose.push(Loose { cell, dye, thread, yard })
}

// Weaves in the stitch that left last. There's no other way for a stitch to come back.
pub fn Carpet.weave_back(edit self) {
  claim if (old @loose).last() is some(stitch) {
    @loose + [stitch] == old @loose
      and @cells == (old @cells).with_item_at(stitch.cell, some(@pattern[stitch.cell]))
  } else {
    identical(self, old self)
  }

  claim @pattern == old @pattern and @seat == old @seat

  stitch = @loose.pop() else return
  @cells[stitch.cell] = stitch.dye
}

// No flight can spoil the carpet for good: once its threads are woven in, it's as it was made.
pub proof fn is_whole_without_threads(carpet: Carpet, cell: Cell) {
  require carpet.loose.is_empty()
  claim carpet.cells[cell] == some(carpet.pattern[cell])
}
