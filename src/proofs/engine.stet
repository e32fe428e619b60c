// Why the registers stay within the tolerance of the true differences from one start to the next.
part of engine

// The most that register k is off by after this many steps, in a Wide's lowest bit.
spec fn drift(neglected: Nat, k: Int, steps: Int) -> Int {
  decreases steps
  claim result >= 0

  if k >= register_count { return neglected.value() }
  if steps <= 0 { return seed_error * power(2, k) }
  drift(neglected, k, steps - 1) + drift(neglected, k + 1, steps - 1)
}

// Pascal's triangle.
spec fn choose(n: Int, k: Int) -> Int {
  decreases n
  claim if k < 0 or k > n >= 0 { result == 0 }
  claim if k == 0 { result == 1 }

  if n <= 0 {
    return if k == 0 { 1 } else { 0 }
  }

  choose(n - 1, k) + choose(n - 1, k - 1)
}

proof fn next_in_row(n: Int, k: Int) {
  require n >= 0
  decreases n
  claim choose(n, k + 1) * (k + 1) == choose(n, k) * (n - k)

  if n > 0 {
    next_in_row(n - 1, k)
    next_in_row(n - 1, k - 1)
  }
}

// The part of register k's drift that comes from the first errors of `count` registers, from k on.
spec fn drift_from(neglected: Nat, k: Int, steps: Int, count: Int) -> Int {
  decreases count

  if count <= 0 { return 0 }
  first_error = drift(neglected, k + count - 1, 0)
  drift_from(neglected, k, steps, count - 1) + choose(steps, count - 1) * first_error
}

proof fn parts_add_as_registers_do(neglected: Nat, k: Int, steps: Int, count: Int) {
  require steps >= 1, count >= 0
  decreases count
  claim drift_from(neglected, k, steps, count)
    == drift_from(neglected, k, steps - 1, count)
      + drift_from(neglected, k + 1, steps - 1, count - 1)

  if count > 0 { parts_add_as_registers_do(neglected, k, steps, count - 1) }
}

proof fn far_registers_add_nothing(neglected: Nat, k: Int, steps: Int, count: Int) {
  require 0 <= steps < count
  decreases count
  claim drift_from(neglected, k, steps, count) == drift_from(neglected, k, steps, steps + 1)

  if count > steps + 1 { far_registers_add_nothing(neglected, k, steps, count - 1) }
}

proof fn drift_is_its_parts(neglected: Nat, k: Int, steps: Int) {
  require 0 <= k <= register_count, steps >= 0
  decreases steps
  claim drift(neglected, k, steps) == drift_from(neglected, k, steps, register_count + 1 - k)

  if steps == 0 {
    far_registers_add_nothing(neglected, k, 0, register_count + 1 - k)
  } else if k < register_count {
    drift_is_its_parts(neglected, k, steps - 1)
    drift_is_its_parts(neglected, k + 1, steps - 1)
    parts_add_as_registers_do(neglected, k, steps, register_count + 1 - k)
  }
}
