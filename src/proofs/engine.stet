// Why the registers stay within the tolerance of the true differences from one start to the next.
part of engine

// The most that register k is off by after this many steps, in a Wide's lowest bit.
spec fn drift(neglected: Nat, k: Int, steps: Int) -> Int {
  decreases steps
  claim result >= 0

  if k >= register_count { return neglected.value() }
  if steps <= 0 { return seed_error * power(2, k) }
  drift(neglected, k, steps - 1) + drift(neglected, k + 1, steps - 1)
}

proof fn drift_only_grows(neglected: Nat, steps: Int, more_steps: Int) {
  require 0 <= steps <= more_steps
  decreases more_steps
  claim drift(neglected, 0, steps) <= drift(neglected, 0, more_steps)

  if steps < more_steps { drift_only_grows(neglected, steps, more_steps - 1) }
}

// Pascal's triangle.
spec fn choose(n: Int, k: Int) -> Int {
  decreases n
  claim if k < 0 or k > n >= 0 { result == 0 }
  claim if k == 0 { result == 1 }

  if n <= 0 {
    return if k == 0 { 1 } else { 0 }
  }

  choose(n - 1, k) + choose(n - 1, k - 1)
}

proof fn next_in_row(n: Int, k: Int) {
  require n >= 0
  decreases n
  claim choose(n, k + 1) * (k + 1) == choose(n, k) * (n - k)

  if n > 0 {
    next_in_row(n - 1, k)
    next_in_row(n - 1, k - 1)
  }
}

// The part of register k's drift that comes from the first errors of `count` registers, from k on.
spec fn drift_from(neglected: Nat, k: Int, steps: Int, count: Int) -> Int {
  decreases count

  if count <= 0 { return 0 }
  first_error = drift(neglected, k + count - 1, 0)
  drift_from(neglected, k, steps, count - 1) + choose(steps, count - 1) * first_error
}

proof fn parts_add_as_registers_do(neglected: Nat, k: Int, steps: Int, count: Int) {
  require steps >= 1, count >= 0
  decreases count
  claim drift_from(neglected, k, steps, count)
    == drift_from(neglected, k, steps - 1, count)
      + drift_from(neglected, k + 1, steps - 1, count - 1)

  if count > 0 { parts_add_as_registers_do(neglected, k, steps, count - 1) }
}

proof fn drift_is_its_parts(neglected: Nat, k: Int, steps: Int) {
  require 0 <= k <= register_count, steps >= 0
  decreases steps
  claim drift(neglected, k, steps) == drift_from(neglected, k, steps, register_count + 1 - k)

  if steps > 0 and k < register_count {
    drift_is_its_parts(neglected, k, steps - 1)
    drift_is_its_parts(neglected, k + 1, steps - 1)
    parts_add_as_registers_do(neglected, k, steps, register_count + 1 - k)
  }
}

// This many of a Wide's lowest bit make one unit.
spec fn unit() -> Int { wide.word() * wide.word() }

spec fn is_near(column: Column, order: Int, x: Int, value: Int, error: Int) -> Bool {
  column.difference(order, x).is_near(value, error, unit())
}

// A difference of seeds has the errors of 2^order of them.
spec fn is_fresh(column: Column, order: Int, x: Int, register: Wide) -> Bool {
  opaque

  is_near(column, order, x, register.value(), seed_error * power(2, order))
}

// What register k holds after this many rounds of subtraction, when the engine starts at x.
spec fn is_fresh_after(column: Column, x: Int, rounds: Int, k: Int, register: Wide) -> Bool {
  if k <= rounds { return is_fresh(column, k, x, register) }
  is_fresh(column, rounds, x + (k - rounds) * column.step, register)
}

proof fn low_end_is_near(truth: Ratio, value: Interval) {
  spec low = value.low.value()

  require value.bits == fraction_bits, value.holds(truth), value.high.value() <= low + seed_error

  claim signed(truth).is_near(low, seed_error, unit())

  wide.sizes_are_powers_of_two()
}

proof fn difference_is_fresh(
  column: Column,
  order: Int,
  x: Int,
  here: Wide,
  next: Wide,
  difference: Wide,
) {
  require order >= 0,
    is_fresh(column, order, x, here),
    is_fresh(column, order, x + column.step, next)
  require difference.value() == next.value() - here.value()
  claim is_fresh(column, order + 1, x, difference)

  error = seed_error * power(2, order)
  (a, b) = (column.difference(order, x + column.step), column.difference(order, x))
  calculus.errors_add(a, b, next.value(), error, here.value(), error, unit())
}

// What stays the same while an engine works: its column, its end, and the neglected difference.
spec data Course { column: Column, last: Int, neglected: Nat }

spec fn Course.is_smooth_from(self, from: Int) -> Bool {
  opaque

  every x in from..=@last - register_count * @column.step {
    is_near(@column, register_count, x, 0, @neglected.value())
  }
}

proof fn bound_makes_it_smooth(course: Course, places: Size, from: Argument, to: Argument) {
  spec curve = course.column.curve
  spec step = course.column.step
  spec largest = curve.largest_derivative(register_count, step, from, to).in_units(places)

  require curve.first <= from, course.last == to, course.column.places == places
  require largest.at_most(course.neglected.value(), unit())

  claim if mean_value_theorem(curve, register_count) { course.is_smooth_from(from) }

  if mean_value_theorem(curve, register_count) {
    prove every x in from..=to - register_count * step {
      is_near(course.column, register_count, x, 0, course.neglected.value())
    } by {
      prove calculus.difference_is_bounded(curve, register_count, Spot {
        x,
        step,
        places,
        from,
        to,
      })

      difference = course.column.difference(register_count, x)
      calculus.small_is_near_zero(difference, largest, course.neglected.value(), unit())
    }
  }
}

// Register k is within its drift of the true difference at x. One that looks past the last row may
// be further off, but that never reaches an entry.
spec fn Course.tracks(self, k: Int, x: Int, steps: Int, value: Int) -> Bool {
  opaque

  x + k * @column.step > @last or is_near(@column, k, x, value, drift(@neglected, k, steps))
}

spec fn Course.is_tracked(self, registers: Registers, x: Int, steps: Int) -> Bool {
  opaque

  every k in 0..register_count { @tracks(k, x, steps, registers[k].value()) }
}

proof fn sum_keeps_track(course: Course, k: Int, x: Int, steps: Int, value: Int, added: Int) {
  require 0 <= k < register_count, steps >= 0
  require course.tracks(k, x, steps, value), course.tracks(k + 1, x, steps, added)
  claim course.tracks(k, x + course.column.step, steps + 1, value + added)

  Course { column, neglected, .. } = course
  if x + (k + 1) * column.step <= course.last {
    (a, b) = (column.difference(k, x + column.step), column.difference(k, x))
    (error, added_error) = (drift(neglected, k, steps), drift(neglected, k + 1, steps))
    calculus.errors_add(a, b, added, added_error, value, error, unit())
  }
}

spec fn is_advanced(before: Registers, after: Registers) -> Bool {
  opaque

  every k in 0..register_count { after[k].value() == before[k].value() + added_to(before, k) }
}

spec fn added_to(registers: Registers, k: Int) -> Int {
  if 0 <= k < register_count - 1 { registers[k + 1].value() } else { 0 }
}

proof fn step_keeps_track(course: Course, before: Registers, after: Registers, x: Int, steps: Int) {
  require steps >= 0, is_advanced(before, after)
  require course.is_smooth_from(x), course.is_tracked(before, x, steps)
  claim course.is_smooth_from(x + course.column.step)
  claim course.is_tracked(after, x + course.column.step, steps + 1)

  prove every k in 0..register_count {
    course.tracks(k, x + course.column.step, steps + 1, after[k].value())
  } by {
    sum_keeps_track(course, k, x, steps, before[k].value(), added_to(before, k))
  }
}

proof fn start_is_tracked(course: Course, registers: Registers, x: Int) {
  require every k in 0..register_count { is_fresh(course.column, k, x, registers[k]) }
  claim course.is_tracked(registers, x, 0)
}

proof fn nearest_is_right(course: Course, registers: Registers, x: Int, steps: Int, entry: Int) {
  spec value = registers[0].value()

  require course.is_tracked(registers, x, steps), x <= course.last
  require drift(course.neglected, 0, steps) <= wide.tolerance()
  require 2 * ((value - entry * unit()).abs() + wide.tolerance()) < unit()

  claim course.column.curve.rounds_to(x, course.column.places, entry)

  truth = course.column.curve.true_value(x).in_units(course.column.places)
  error = drift(course.neglected, 0, steps)
  prove course.tracks(0, x, steps, value)
  calculus.is_near_between_bounds(truth, value, error, unit())
  looser_bound(truth, value - error, unit(), 2 * entry - 1, 2)
  looser_bound(truth, value + error, unit(), 2 * entry + 1, 2)
}
