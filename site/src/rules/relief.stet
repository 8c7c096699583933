// How high a crystal's metal stands in each cell. A file can hold any number of steps, and with
// this each one is checked without searching all of those before it.
import ./lattice { Rect }

// A cell with no metal is at level 0.
pub type Relief { pub readonly bounds: Rect, rows: List<List<Int>> }
  claim @rows.size == @bounds.height() and every row in @rows { row.size == @bounds.width() }

pub fn Relief.level_at(self, x: Int, y: Int) -> Int {
  if @bounds.has(x, y) { @rows[y - @bounds.top][x - @bounds.left] } else { 0 }
}

pub fn Relief.new(bounds: Rect) -> Relief {
  claim result.bounds == bounds
  claim every x: Int {
    every y: Int { result.level_at(x, y) == 0 }
  }

  Relief { bounds, rows: List.filled(bounds.height(), List.filled(bounds.width(), 0)) }
}

pub fn Relief.highest_in(self, rect: Rect) -> Int {
  claim @peaks_at(result, rect)

  var highest = 0
  for y in rect.top..rect.bottom {
    invariant @peaks_at(highest, Rect { ..rect, bottom: y })

    highest = max(highest, @highest_in_row(y, rect))
  }

  highest
}

fn Relief.highest_in_row(self, y: Int, rect: Rect) -> Int {
  claim result >= 0 and every x in rect.left..rect.right { @level_at(x, y) <= result }
  claim result == 0 or any x in rect.left..rect.right { @level_at(x, y) == result }

  var highest = 0
  for x in rect.left..rect.right { highest = max(highest, @level_at(x, y)) }

  highest
}

pub spec fn Relief.peaks_at(self, level: Int, rect: Rect) -> Bool {
  level >= 0
    and (every x: Int {
      every y: Int {
        if rect.has(x, y) { @level_at(x, y) <= level }
      }
    })
    and (level == 0 or any x: Int {
      any y: Int { rect.has(x, y) and @level_at(x, y) == level }
    })
}

pub fn Relief.fill(edit self, rect: Rect, level: Int) {
  claim @is_filled(rect, level, old self)

  for y in rect.top..rect.bottom {
    invariant @is_filled(Rect { ..rect, bottom: y }, level, old self)

    @rows[y - @bounds.top][rect.left - @bounds.left..rect.right - @bounds.left].fill(level)
  }
}

pub spec fn Relief.is_filled(self, rect: Rect, level: Int, before: Relief) -> Bool {
  @bounds == before.bounds and every x: Int {
    every y: Int {
      @level_at(x, y) == if rect.has(x, y) { level } else { before.level_at(x, y) }
    }
  }
}
