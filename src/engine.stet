// A difference engine. It takes eight values from the series, and then makes each further entry
// with seven additions. Before its error could reach the tolerance, it starts again from the
// series.
import big { Nat, power }
import ./curve { Argument, Curve, Places, Step }
import ./interval { Interval, natural }
import ./wide { Wide, fraction_bits, tolerance_bits }

part proofs/engine

const register_count = 8

// A value and its forward differences, in units of the last place.
type Registers = [Wide; register_count]

// The most that a value from the series is off by, in a Wide's lowest bit.
const seed_error = 2

pub type Engine {
  curve: Curve,
  places: Places,
  step: Step,
  run_length: Size,  // how many entries one start is good for
  next: Argument,
  left_in_run: Size = 0,
  registers: Registers = [Wide {}; register_count],
  last: Argument,
}

// The engine gives the entries at from, from + step and so on, as far as `to`.
pub fn Engine.new(
  curve: Curve,
  places: Places,
  step: Step,
  from: Argument,
  to: Argument,
) -> Engine {
  neglected = neglected_difference(curve, places, step, from, to)
  run_length = longest_run(neglected, (to - from) / step + 1)
  Engine { curve, places, step, run_length, next: from, last: to }
}

// Writes the next entries, correctly rounded, in units of the last place.
pub fn Engine.fill(edit self, edit entries: [Int]) {
  require @next + (entries.size - 1) * @step <= @last

  for edit entry in entries {
    if @left_in_run == 0 { @restart() }
    entry = @registers[0].nearest() else @entry_from_series()
    advance(edit @registers)
    @left_in_run -= 1
    @next += @step
  }
}

inline fn advance(edit registers: Registers) {
  for k in 0..register_count - 1 { registers[k] = registers[k].plus(registers[k + 1]) }
}

fn Engine.restart(edit self) {
  for k in 0..register_count { @registers[k] = seed(@curve, @places, @next + k * @step) }
  for order in 1..register_count {
    for k in reverse order..register_count {
      @registers[k] = @registers[k].minus(@registers[k - 1])
    }
  }

  @left_in_run = @run_length
}

fn seed(curve: Curve, places: Places, x: Argument) -> Wide {
  value = curve.value(x).in_units(places).with_fewer_bits(fraction_bits)
  if value.low.add(natural(seed_error)).compare(value.high) < 0 {
    panic("the series is too rough to start the differences")
  }

  Wide.from_scaled(value.low)
}

// About one entry in 32,768 is too close to halfway for the registers to settle.
fn Engine.entry_from_series(self) -> Int {
  @curve.rounded(@next, @places).to_integer().to_int() else panic("18 places fit in an Int")
}

// Bounds the first difference that has no register, in a Wide's lowest bit.
fn neglected_difference(
  curve: Curve,
  places: Places,
  step: Step,
  from: Argument,
  to: Argument,
) -> Nat {
  bound = curve.derivative_bound(register_count, step, from, to)
  bound.in_units(places).with_fewer_bits(fraction_bits).high
}

// Bounds the value's error after this many steps, in a Wide's lowest bit. Register k starts out
// wrong by up to 2^k seed errors, and is added into the value C(steps, k) times. The additions are
// exact, so the only other error is the neglected difference, which would be the next register.
fn drift_bound(neglected: Nat, steps: Size) -> Nat {
  claim result.value() == drift(neglected, 0, steps)

  proof drift_is_its_parts(neglected, 0, steps)
  proof if steps < register_count {
    far_registers_add_nothing(neglected, 0, steps, register_count + 1)
  }

  var bound = Nat.zero(), uses = natural(1)
  for k in 0..register_count {
    invariant k <= steps and uses.value() == choose(steps, k)
    invariant bound.value() == drift_from(neglected, 0, steps, k)

    proof next_in_row(steps, k)
    proof big.power_of_two_is_shift(k)
    bound = bound.add(uses.mul(natural(seed_error << k)))
    if k == steps { return bound }
    next_uses = uses.mul(natural(steps - k)).div_rem(natural(k + 1)) else panic("k + 1 is positive")
    uses = next_uses.quotient
  }

  bound.add(uses.mul(neglected))
}

// Returns the most entries, up to the number wanted, that one start keeps within the tolerance.
fn longest_run(neglected: Nat, wanted: Size) -> Size {
  require wanted >= 1
  claim result >= 1 and drift(neglected, 0, result - 1) <= wide.tolerance()

  tolerance = natural(1).shl(tolerance_bits)
  proof wide.sizes_are_powers_of_two()
  var safe = 1, too_long = wanted + 1
  while safe + 1 < too_long {
    invariant safe >= 1 and drift(neglected, 0, safe - 1) <= wide.tolerance()

    length = (safe + too_long) / 2
    if drift_bound(neglected, length - 1).compare(tolerance) <= 0 {
      safe = length
    } else {
      too_long = length
    }
  }

  safe
}
