import big { Integer }
import ./curve { max_places, one }
import ./helpers { true_entry }
import ./range { whole }
import ./spacing { sections }

// This is the plain version, which sums a series for every entry.
fn plain_entries(
  curve: Curve,
  places: Places,
  step: Step,
  from: Argument,
  count: Size,
) -> List<Int> {
  List.filled_by(count, row => true_entry(curve, from + row * step, places))
}

type StepPower = Int where 0 <= it <= 8
type Cell = Int where 0 <= it < 90
type Cut = Int where 0 <= it <= 30

test "the engine gives the same entries as the series alone" (
  curve: Curve,
  places: Places,
  power: StepPower,
  cell: Cell,
  cut: Cut,
) {
  step = curve.widest_step / Int(10).pow(power)
  from = curve.first + cell * curve.widest_step
  count = min(30, (curve.last - from) / step + 1)
  var engine = Engine(curve, places, step, from, curve.last), entries = List.filled(count, 0)
  engine.fill(edit entries[..min(cut, count)])
  engine.fill(edit entries[min(cut, count)..])
  expect entries == plain_entries(curve, places, step, from, count)
}

test "the engine restarts many times in a seven-place table, and stays right" {
  var engine = Engine(:log, 7, one / 2000, one, 2 * one), entries = List.filled(600, 0)
  expect 50 < engine.run_length < 200
  engine.fill(edit entries)
  expect entries == plain_entries(:log, 7, one / 2000, one, 600)
}

test "the engine asks the series about an entry that's close to halfway" {
  // The registers are set just on the wrong side of log 2 = 0.30103.
  var engine = Engine(:log, 1, one / 10, 2 * one, 3 * one), entries = [0]
  engine.left_in_run = 1
  engine.registers[0] = Wide { whole: 3, high: 1 << 63, low: 1 }
  engine.fill(edit entries)
  expect entries == [3]
}

fn Wide.exact(self) -> Integer {
  Integer.from_int(@whole).shl(fraction_bits).add(Nat.from_limbs([@low, @high]).to_integer())
}

test "at the end of a full run, the real error is within its bound and the tolerance" {
  (curve, places, step, from): (Curve, Places, Step, Argument) = each(
    (:log, 5, one / 200, one),
    (:log, 10, one / 50_000, one),
    (:log, 18, one / 500_000_000, one),
    (:sin, 7, one / 50, 80 * one),
    (:sin, 18, one / 10_000_000, 89 * one),
  )
  var engine = Engine(curve, places, step, from, curve.last)
  steps = engine.run_length - 1
  engine.restart()
  for _ in 0..steps { advance(edit engine.registers) }

  truth = curve.value(from + steps * step).in_units(places).with_fewer_bits(fraction_bits)
  error = engine.registers[0].exact().sub(truth.low.to_integer()).magnitude
  bound = drift_bound(neglected_difference(curve, places, step, from, curve.last), steps)
  expect error.compare(bound) <= 0
  expect bound.bit_length() <= 112

  // The run isn't much shorter than it could be.
  expect error.bit_length() > 100
}

test "the drift bound is what the errors add up to when they all have one sign" {
  var errors = [2, 4, 8, 16, 32, 64, 128, 256, 1000]
  for steps in 0..40 {
    expect drift_bound(natural(1000), steps) == natural(errors[0])
    for k in 0..8 { errors[k] += errors[k + 1] }
  }
}

// The expected digits come from Python's decimal arithmetic.
test "log 1.210882 is just below halfway at 12 places, and is rounded down" {
  var engine = Engine(:log, 12, one / 1_000_000, 1_210_880_000_000, 2 * one), entries = [0, 0, 0]
  engine.fill(edit entries[..2])
  expect engine.registers[0].nearest() is none
  engine.fill(edit entries[2..])
  expect entries[2] == 83_101_823_369
}

// Works through the run that starts at this row, as the printer would. Wherever the registers are
// within four tolerances of halfway, and in the run's last row, it compares the entry with the
// series. Returns how many entries the registers couldn't settle.
fn check_close_entries(take engine: Engine, first_row: Int) -> Int {
  engine.next += first_row * engine.step
  count = min(engine.run_length, (engine.last - engine.next) / engine.step + 1)
  var entry = [0], unsettled = 0
  for row in 0..count {
    (x, value) = (engine.next, engine.registers[0])
    engine.fill(edit entry)
    if (i128(value.high) - (1 << 63)).abs() <= 1 << 50 or row == count - 1 {
      expect entry == plain_entries(engine.curve, engine.places, engine.step, x, 1)
      if value.nearest() is none { unsettled += 1 }
    }
  }

  unsettled
}

test "entries close to halfway are right in the last full run of each section of a long table" {
  set_time_limit(120s)
  (curve, places) = (each(Curve.all), each(13..=max_places))
  var unsettled = 0
  for section in sections(whole(curve), places) {
    engine = Engine(curve, places, section.step, section.from, section.to)
    full_runs = (section.to - section.from) / section.step / engine.run_length
    unsettled += check_close_entries(engine, max(full_runs - 1, 0) * engine.run_length)
  }

  expect unsettled > 0
}
