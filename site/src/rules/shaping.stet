// How one slope is knitted, as a list of narrowing steps.
import ./gauge { rounded }
import ./machine { Machine, Slope, Step, max_rows }

pub fn total_rows(steps: [Step]) -> Int { steps.sum(step => step.rows) }

pub fn total_stitches(steps: [Step]) -> Int { steps.sum(step => step.stitches) }

// Other files can't write these fields, so the claims hold for the reader's own spacing too.
pub type Shaping {
  pub readonly machine: Machine,
  pub readonly slope: Slope,
  pub readonly steps: List<Step>,
}
  claim total_stitches(@steps) == @slope.stitches
  claim total_rows(@steps) == @slope.rows
  claim @machine.can_knit(@slope)
  claim every step in @steps { @machine.allows(step) }
  // The same limits without `allows`, so that a slip there can't let a yarn-breaking step through.
  claim every step in @steps { step.stitches <= @machine.most_stitches }
  claim @slope.stitches == 0 or every step in @steps { step.rows >= @machine.fewest_rows }
  // No step is only padding, which could make a bunched edge pass for an even one.
  claim if @slope.stitches == 0 {
    @steps.size == 1
  } else {
    every step in @steps { step.stitches >= 1 }
  }

// What the essay means by an even spacing.
pub spec fn Shaping.is_even(self) -> Bool {
  opaque

  is_smooth(@steps, @slope, @machine) and is_regular(@steps) and is_in_place(@steps, @slope)
}

// A step takes more than one stitch only if there's no room for another step.
spec fn is_smooth(steps: [Step], slope: Slope, machine: Machine) -> Bool {
  steps.all(step => step.stitches <= 1) or (steps.size + 1) * machine.fewest_rows > slope.rows
}

// No two intervals differ by more than a row, and no two steps by more than a stitch.
spec fn is_regular(steps: [Step]) -> Bool {
  every a in steps {
    every b in steps { a.rows - b.rows <= 1 and a.stitches - b.stitches <= 1 }
  }
}

// Each step is within half a row and half a stitch of where it would be if fractions existed.
spec fn is_in_place(steps: [Step], slope: Slope) -> Bool {
  size = steps.size
  every done in 0..=size {
    2 * (total_rows(steps[..done]) * size - done * slope.rows).abs() <= size
      and 2 * (total_stitches(steps[..done]) * size - done * slope.stitches).abs() <= size
  }
}

// More steps make a smoother edge, so there's one for each stitch if the machine has time for that.
// A slope that doesn't narrow is a single plain step.
fn step_count(machine: Machine, slope: Slope) -> Int {
  require machine.can_knit(slope)

  // Even the shortest interval and the largest step are within the machine's limits.
  claim slope.stitches == 0 or slope.rows / result >= machine.fewest_rows
  claim slope.stitches.ceil_div(result) <= machine.most_stitches

  max(1, min(slope.stitches, slope.rows / machine.fewest_rows))
}

// What part number `index` gets when `total` is dealt into `parts`. It's the running total that's
// rounded, and not each part, so the errors can't add up.
fn share(total: Int, parts: Int, index: Int) -> Int {
  require total >= 0, 0 <= index < parts
  claim total / parts <= result <= total.ceil_div(parts)

  rounded((index + 1) * total, parts) - rounded(index * total, parts)
}

pub fn Shaping.even(machine: Machine, slope: Slope) -> Shaping {
  require machine.can_knit(slope)
  claim result.machine == machine and result.slope == slope
  claim result.is_even()
  claim never panics

  count = step_count(machine, slope)
  var steps = List<Step>()
  for index in 0..count {
    invariant steps.size == index
    invariant total_rows(steps) == rounded(index * slope.rows, count)
    invariant total_stitches(steps) == rounded(index * slope.stitches, count)
    invariant every done in 0..=index {
      total_rows(steps[..done]) == rounded(done * slope.rows, count)
        and total_stitches(steps[..done]) == rounded(done * slope.stitches, count)
    }

    invariant every step in steps {
      slope.rows / count <= step.rows <= slope.rows.ceil_div(count)
        and slope.stitches / count <= step.stitches <= slope.stitches.ceil_div(count)
    }

    rows = share(slope.rows, count, index)
    steps.push(Step { rows, stitches: share(slope.stitches, count, index) })
  }

  // The last running total is a whole number already, so the steps end exactly on the slope's top.
  proof whole_totals_are_kept(slope.rows, count)
  proof whole_totals_are_kept(slope.stitches, count)
  prove is_smooth(steps, slope, machine)
  prove is_regular(steps)
  prove is_in_place(steps, slope)
  Shaping { machine, slope, steps }
}

proof fn whole_totals_are_kept(total: Int, parts: Int) {
  require 0 <= total <= max_rows, 0 < parts <= max_rows
  claim rounded(parts * total, parts) == total
}

// The row, counted from the foot of the slope, that this step comes after.
pub fn Shaping.row_of(self, index: Size) -> Int { total_rows(@steps[..index + 1]) }

// How many stitches the edge has lost once this step is done.
pub fn Shaping.stitches_by(self, index: Size) -> Int { total_stitches(@steps[..index + 1]) }

// The same steps of the same slope, on the same machine. Only their intervals may differ.
spec fn Shaping.is_respacing_of(self, other: Shaping) -> Bool {
  @machine == other.machine
    and @slope == other.slope
    and @steps.size == other.steps.size
    and every i, step in @steps { step.stitches == other.steps[i].stitches }
}

// Moves a step as near to `row` as the machine allows, and pushes along the steps that are in its
// way. The last step stays at the top of the slope.
pub fn Shaping.move_step(edit self, index: Size, row: Int) {
  require index < @steps.size
  claim @is_respacing_of(old self)
  claim never panics
  claim terminates

  // It leaves just enough rows for the steps below it, and for those above.
  spec before = old self
  spec lowest = (index + 1) * before.machine.fewest_rows
  spec highest = before.slope.rows - (before.steps.size - 1 - index) * before.machine.fewest_rows
  claim if index < @steps.size - 1 {
    total_rows(@steps[..index + 1]) == max(lowest, min(row, highest))
  } else {
    identical(self, before)
  }

  if index == @steps.size - 1 { return }
  while @row_of(index) < row {
    invariant @is_respacing_of(before)
    decreases @slope.rows - total_rows(@steps[..index + 1])

    above = @steps[index + 1..].find_where(step => step.rows > @machine.fewest_rows) else break
    @pass_row(index + 1 + above, index)
  }

  proof rows_are_packed(@steps[index + 1..], @machine.fewest_rows)
  prove total_rows(@steps[..index + 1]) + total_rows(@steps[index + 1..]) == @slope.rows
  prove total_rows(@steps[..index + 1]) >= min(row, highest)
  while @row_of(index) > row {
    invariant @is_respacing_of(before)
    invariant total_rows(@steps[..index + 1]) >= min(row, highest)
    decreases total_rows(@steps[..index + 1])

    below = @steps[..index + 1].find_last_where(step => step.rows > @machine.fewest_rows) else break
    @pass_row(below, index + 1)
  }

  proof rows_are_packed(@steps[..index + 1], @machine.fewest_rows)
  proof rows_are_packed(@steps[index + 1..], @machine.fewest_rows)
  prove total_rows(@steps[..index + 1]) + total_rows(@steps[index + 1..]) == @slope.rows
}

// Steps take up at least `fewest` rows each, and just that many if none has a row to spare.
proof fn rows_are_packed(steps: [Step], fewest: Int) {
  require every step in steps { step.rows >= fewest }
  claim total_rows(steps) >= steps.size * fewest
  claim if every step in steps { step.rows <= fewest } { total_rows(steps) == steps.size * fewest }
}

fn Shaping.pass_row(edit self, from: Size, to: Size) {
  require @steps[from].rows > @machine.fewest_rows
  claim @is_respacing_of(old self)
  claim every done in 0..=@steps.size {
    total_rows(@steps[..done])
      == total_rows((old @steps)[..done])
        - (if from < done { 1 } else { 0 })
        + (if to < done { 1 } else { 0 })
  }

  @steps[from].rows -= 1
  @steps[to].rows += 1
}

// The same steps, each as early as it can come. The reader starts from this.
pub fn Shaping.bunched(self) -> Shaping {
  claim result.is_respacing_of(self)

  var bunched = self
  if @steps.size >= 2 { bunched.move_step(@steps.size - 2, 0) }
  bunched
}

// How far a step is from the slope's straight line, measured along its row. It's in stitches times
// the slope's rows, which makes it a whole number.
pub spec fn Shaping.miss(self, index: Int) -> Int {
  done = @steps[..index + 1]
  (total_stitches(done) * @slope.rows - total_rows(done) * @slope.stitches).abs()
}

pub fn Shaping.worst_miss(self) -> Int {
  claim every index in 0..@steps.size { @miss(index) <= result }
  claim any index in 0..@steps.size { @miss(index) == result }

  var worst = 0
  for index in 0..@steps.size {
    // `worst` is the largest miss so far.
    invariant every done in 0..index { @miss(done) <= worst }
    invariant if index == 0 {
      worst == 0
    } else {
      any done in 0..index { @miss(done) == worst }
    }

    miss = @stitches_by(index) * @slope.rows - @row_of(index) * @slope.stitches
    worst = max(worst, miss.abs())
  }

  worst
}

// How far the worst step is from the line, in stitches.
pub fn Shaping.stray(self) -> F64 {
  worst = @worst_miss()
  if worst == 0 { 0.0 } else { F64(worst) / F64(@slope.rows) }
}

// The longest interval less the shortest.
pub fn Shaping.unevenness(self) -> Int {
  intervals = @steps.map(step => step.rows)
  (intervals.max() else 0) - (intervals.min() else 0)
}
