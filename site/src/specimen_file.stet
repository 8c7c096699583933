// A specimen as it's written down. Anyone may have written one, so it's checked as it's read.
import json { Json }
import shading { vec2 }
import ./rules/crystal { Crystal, Site, Step }
import ./rules/lattice { Facing, Rect, Sign }
import ./rules/ledger { total_metal }
import ./rules/mold { Mold }
import ./rules/territory { Placement }

// Each level takes at least one unit, so all the metal in the world couldn't reach any higher.
type Levels = Int where 0 <= it <= total_metal

// A step's left, top, width and height in cells, its base and its thickness, the x and y of its
// facing, and how far the clock had moved since the step before. A shelf can have 80,000 steps,
// and has to fit in a browser's storage.
type Row = (i16, i16, u16, u16, Levels, Levels, Sign, Sign, Size)

data CrystalRows { origin: (F32, F32), axis: (F32, F32), steps: List<Row> }

// It gives no weight, so it can't give a false one.
pub data SpecimenFile { lifted_at: Size, crystals: List<CrystalRows> }
pub SpecimenFile is Json { is_saved = true }

pub fn write(mold: Mold) -> Text { json.encode(SpecimenFile.of(mold)) }

// Returns none unless the text is a sound specimen.
pub fn read(text: Str) -> Mold? { (try json.try_decode<SpecimenFile>(text)).to_mold() }

pub fn SpecimenFile.of(mold: Mold) -> SpecimenFile {
  claim result.describes(mold)

  crystals = List.filled_by(mold.crystals.size, at => {
    (placement, steps) = (mold.placements[at], mold.crystals[at].steps)
    CrystalRows {
      origin: (placement.origin.x, placement.origin.y),
      axis: (placement.axis.x, placement.axis.y),
      steps: List.filled_by(steps.size, k => row_of(steps[k], clock_before(steps, k))),
    }
  })

  SpecimenFile { lifted_at: mold.lifted_at, crystals }
}

pub fn SpecimenFile.to_mold(self) -> Mold? {
  claim if result is some(mold) {
    every at, crystal in mold.crystals {
      is_sound(crystal.steps, mold.placements[at], mold.lifted_at)
    }
  }

  claim if result is some(mold) { @describes(mold) }

  if @crystals.is_empty() { return none }
  var crystals = List<Crystal>(), placements = List<Placement>()
  for at, rows in @crystals {
    invariant crystals.size == at and placements.size == at
    invariant every done, crystal in crystals {
      is_sound(crystal.steps, placements[done], @lifted_at)
    }

    invariant every done, crystal in crystals {
      describes(@crystals[done], crystal.steps, placements[done])
    }

    placement = Placement {
      origin: vec2(rows.origin.0, rows.origin.1),
      axis: vec2(rows.axis.0, rows.axis.1),
    }

    steps = try steps_of(rows.steps, @lifted_at)
    if not placement.is_rigid() or not steps.all(step => placement.is_in_pot(step.site.footprint)) {
      return none
    }

    crystals.push(try Crystal.of(steps))
    placements.push(placement)
  }

  Mold { crystals, placements, lifted_at: @lifted_at }
}

// The rules that a Crystal doesn't already keep.
spec fn is_sound(steps: [Step], placement: Placement, lifted_at: Int) -> Bool {
  placement.is_rigid() and every at, step in steps {
    placement.is_in_pot(step.site.footprint)
      and clock_before(steps, at) <= step.frozen_at <= lifted_at
  }
}

fn clock_before(steps: [Step], at: Int) -> Int {
  if at == 0 { 0 } else { steps[at - 1].frozen_at }
}

fn row_of(step: Step, clock: Int) -> Row {
  (rect, facing) = (step.site.footprint, step.site.facing)
  (
    i16(rect.left),
    i16(rect.top),
    u16(rect.width()),
    u16(rect.height()),
    step.base,
    step.site.top - step.base,
    facing.x,
    facing.y,
    step.frozen_at - clock,
  )
}

fn step_of(row: Row, clock: Int) -> Step {
  (left, top, width, height, base, thickness, x, y, wait) = row
  footprint = Rect { left, top, right: Int(left) + width, bottom: Int(top) + height }
  site = Site { footprint, top: base + thickness, facing: Facing { x, y } }
  Step { site, base, frozen_at: clock + wait }
}

// Returns none if any froze after the lift.
fn steps_of(rows: [Row], lifted_at: Size) -> List<Step>? {
  claim if result is some(steps) {
    are_rows_of(rows, steps) and steps.all(step => step.frozen_at <= lifted_at)
  }

  var steps = List<Step>()
  for at, row in rows {
    step = step_of(row, clock_before(steps, at))
    if step.frozen_at > lifted_at { return none }
    steps.push(step)
  }

  steps
}

// ## What comes back is what was written

spec fn are_rows_of(rows: [Row], steps: [Step]) -> Bool {
  rows.size == steps.size and every at, step in steps {
    (rect, row) = (step.site.footprint, rows[at])
    rect.left == row.0
      and rect.top == row.1
      and rect.right == rect.left + row.2
      and rect.bottom == rect.top + row.3
      and step.base == row.4
      and step.site.top == step.base + row.5
      and step.site.facing == Facing { x: row.6, y: row.7 }
      and step.frozen_at == clock_before(steps, at) + row.8
  }
}

spec fn describes(rows: CrystalRows, steps: [Step], placement: Placement) -> Bool {
  are_rows_of(rows.steps, steps)
    and identical(rows.origin, (placement.origin.x, placement.origin.y))
    and identical(rows.axis, (placement.axis.x, placement.axis.y))
}

pub spec fn SpecimenFile.describes(self, mold: Mold) -> Bool {
  @lifted_at == mold.lifted_at
    and @crystals.size == mold.crystals.size
    and every at, rows in @crystals {
      describes(rows, mold.crystals[at].steps, mold.placements[at])
    }
}

// A file describes only one specimen, so the one that's read is the one that was written.
pub proof fn comes_back_the_same(file: SpecimenFile, written: Mold, back: Mold) {
  require file.describes(written) and file.describes(back)
  claim identical(back.placements, written.placements) and back.lifted_at == written.lifted_at
  claim every at, crystal in written.crystals { back.crystals[at].steps == crystal.steps }

  prove every at, crystal in written.crystals { back.crystals[at].steps == crystal.steps } by {
    steps_agree(file.crystals[at].steps, crystal.steps, back.crystals[at].steps, crystal.steps.size)
  }
}

proof fn steps_agree(rows: [Row], one: [Step], other: [Step], count: Size) {
  require are_rows_of(rows, one) and are_rows_of(rows, other) and count <= rows.size
  claim every at in 0..count { one[at] == other[at] }

  if count > 0 { steps_agree(rows, one, other, count - 1) }
}
