// A difference engine. It takes eight values from the series, and then makes each further entry
// with seven additions. Before its error could reach the tolerance, it starts again from the
// series.
import big { Nat, power }
import ./calculus { Column, Spot, mean_value_theorem, signed }
import ./curve { Argument, Curve, Places, Step }
import ./interval { Interval, natural }
import ./ratio { Ratio, looser_bound }
import ./wide { Wide, fraction_bits, tolerance_bits }

part proofs/engine

const register_count = 8

// A value and its forward differences, in units of the last place.
type Registers = [Wide; register_count]

// The most that a value from the series is off by, in a Wide's lowest bit.
const seed_error = 2

pub type Engine {
  pub readonly curve: Curve,
  pub readonly places: Places,
  pub readonly step: Step,
  run_length: Size,  // how many entries one start is good for
  pub readonly next: Argument,
  left_in_run: Size = 0,
  registers: Registers = [Wide {}; register_count],
  last: Argument,
  course: ProofOnly<Course>,
}
  claim @course.column == Column { curve: @curve, places: @places, step: @step }
  claim @course.last == @last
  // A run ends before the drift can pass the tolerance.
  claim @run_length >= 1 and @left_in_run <= @run_length
  claim drift(@course.neglected, 0, @run_length - 1) <= wide.tolerance()
  // During a run, each register is within its drift of the true difference.
  claim if is_smooth(@curve) { @course.is_smooth_from(@next) }
  claim if is_smooth(@curve) and @left_in_run > 0 {
    @course.is_tracked(@registers, @next, @run_length - @left_in_run)
  }

// The one fact of calculus that the entries rest on.
pub spec fn is_smooth(curve: Curve) -> Bool { mean_value_theorem(curve, register_count) }

// The engine gives the entries at from, from + step and so on, as far as `to`.
pub fn Engine.new(
  curve: Curve,
  places: Places,
  step: Step,
  from: Argument,
  to: Argument,
) -> Engine {
  claim result.curve == curve and result.places == places
  claim result.step == step and result.next == from

  neglected = neglected_difference(curve, places, step, from, to)
  run_length = longest_run(neglected, (to - from) / step + 1)
  spec course = Course { column: Column { curve, places, step }, last: to, neglected }
  proof bound_makes_it_smooth(course, places, from, to)
  Engine { curve, places, step, run_length, next: from, last: to, course: proof_only(course) }
}

// Writes the next entries, correctly rounded, in units of the last place.
pub fn Engine.fill(edit self, edit entries: [Int]) {
  require @next + (entries.size - 1) * @step <= @last
  claim @curve == old @curve and @places == old @places and @step == old @step
  claim @next == old @next + entries.size * @step
  claim if is_smooth(@curve) {
    every row, entry in entries { @curve.rounds_to(old @next + row * @step, @places, entry) }
  }

  for row in 0..entries.size {
    invariant @last == old @last and @next == old @next + row * @step
    invariant if is_smooth(@curve) {
      every k in 0..row { @curve.rounds_to(old @next + k * @step, @places, entries[k]) }
    }

    entries[row] = @next_entry()
  }
}

inline fn Engine.next_entry(edit self) -> Int {
  proved require @next <= @last
  claim if is_smooth(@curve) { @curve.rounds_to(old @next, @places, result) }

  if @left_in_run == 0 { @restart() }
  spec steps = @run_length - @left_in_run
  spec before = @registers

  // About one entry in 32,768 is too close to halfway for the registers, and comes from the series.
  nearest = @registers[0].nearest()
  entry = nearest else @curve.entry(@next, @places)
  advance(edit @registers)
  proof if is_smooth(@curve) {
    drift_only_grows(@course.neglected, steps, @run_length - 1)
    if nearest is not none { nearest_is_right(@course, before, @next, steps, entry) }
    step_keeps_track(@course, before, @registers, @next, steps)
  }

  @left_in_run -= 1
  @next += @step
  entry
}

inline fn advance(edit registers: Registers) {
  claim is_advanced(old registers, registers)

  for k in 0..register_count - 1 { registers[k] = registers[k].plus(registers[k + 1]) }
}

fn Engine.restart(edit self) {
  claim identical(self, Engine { ..old self, registers: @registers, left_in_run: old @run_length })

  @registers = first_registers(@curve, @places, @step, @next)
  @left_in_run = @run_length
  proof start_is_tracked(@course, @registers, @next)
}

fn first_registers(curve: Curve, places: Places, step: Step, x: Argument) -> Registers {
  spec column = Column { curve, places, step }
  claim every k in 0..register_count { is_fresh(column, k, x, result[k]) }

  var registers = [Wide {}; register_count]
  for k in 0..register_count {
    invariant every j in 0..k { is_fresh_after(column, x, 0, j, registers[j]) }

    registers[k] = seed(curve, places, x + k * step)
    prove is_fresh(column, 0, x + k * step, registers[k])
  }

  for order in 1..register_count {
    // Each round leaves one more register finished, and raises the order of those after it.
    invariant every j in 0..register_count { is_fresh_after(column, x, order - 1, j, registers[j]) }

    for k in reverse order..register_count {
      invariant every j in 0..k { is_fresh_after(column, x, order - 1, j, registers[j]) }
      invariant every j in k..register_count { is_fresh_after(column, x, order, j, registers[j]) }

      spec next = registers[k]
      registers[k] = registers[k].minus(registers[k - 1])
      proof difference_is_fresh(
        column,
        order - 1,
        x + (k - order) * step,
        registers[k - 1],
        next,
        registers[k],
      )
    }
  }

  registers
}

fn seed(curve: Curve, places: Places, x: Argument) -> Wide {
  claim signed(curve.true_value(x).in_units(places)).is_near(result.value(), seed_error, unit())

  value = curve.value(x).in_units(places).with_fewer_bits(fraction_bits)
  if value.low.add(natural(seed_error)).compare(value.high) < 0 {
    panic("the series is too rough to start the differences")
  }

  proof low_end_is_near(curve.true_value(x).in_units(places), value)
  Wide.from_scaled(value.low)
}

// Bounds the first difference that has no register, in a Wide's lowest bit.
fn neglected_difference(
  curve: Curve,
  places: Places,
  step: Step,
  from: Argument,
  to: Argument,
) -> Nat {
  spec largest = curve.largest_derivative(register_count, step, from, to)
  claim largest.in_units(places).at_most(result.value(), unit())

  bound = curve.derivative_bound(register_count, step, from, to)
  bound.in_units(places).with_fewer_bits(fraction_bits).high
}

// Bounds the value's error after this many steps, in a Wide's lowest bit. Register k starts out
// wrong by up to 2^k seed errors, and is added into the value C(steps, k) times. The additions are
// exact, so the only other error is the neglected difference, which would be the next register.
fn drift_bound(neglected: Nat, steps: Size) -> Nat {
  claim result.value() == drift(neglected, 0, steps)

  proof drift_is_its_parts(neglected, 0, steps)

  var bound = Nat.zero(), uses = natural(1)
  for k in 0..register_count {
    invariant k <= steps and uses.value() == choose(steps, k)
    invariant bound.value() == drift_from(neglected, 0, steps, k)

    proof next_in_row(steps, k)
    bound = bound.add(uses.mul(natural(seed_error << k)))
    if k == steps { return bound }
    next_uses = uses.mul(natural(steps - k)).div_rem(natural(k + 1)) else panic("k + 1 is positive")
    uses = next_uses.quotient
  }

  bound.add(uses.mul(neglected))
}

// Returns the most entries, up to the number wanted, that one start keeps within the tolerance.
fn longest_run(neglected: Nat, wanted: Size) -> Size {
  require wanted >= 1
  claim result >= 1 and drift(neglected, 0, result - 1) <= wide.tolerance()

  tolerance = natural(1).shl(tolerance_bits)
  var safe = 1, too_long = wanted + 1
  while safe + 1 < too_long {
    // The search only ever keeps a length that it has found to be safe.
    invariant safe >= 1 and drift(neglected, 0, safe - 1) <= wide.tolerance()

    length = (safe + too_long) / 2
    if drift_bound(neglected, length - 1).compare(tolerance) <= 0 {
      safe = length
    } else {
      too_long = length
    }
  }

  safe
}
