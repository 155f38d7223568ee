import random
import ./measure { max_elevation }

// Returns the highest height that leaves nothing missing, and how many tries it took to find.
fn search(start: Elevation, surplus_at: fn(Int) -> Int) -> (Int, Int) {
  var aim = Aim.new(start), tries = 0
  var low: Elevation = -max_elevation, high: Elevation = max_elevation
  while high - low > 1 {
    height = aim.next(low, high)
    surplus = surplus_at(height)
    totals = Totals { cut: max(surplus, 0), fill: max(-surplus, 0), graded_cells: 500 }
    aim.note(Trial { height, totals }, 0)
    if surplus < 0 { high = height } else { low = height }
    tries += 1
  }

  (low, tries)
}

test "a smooth site takes a few tries, where halving takes 28" (offset: i16) {
  (found, tries) = search(100_000 + Int(offset) / 4, height => {
    depth = 100_000 - height
    300 * depth + depth * depth.abs() / 50 + 7
  })

  expect found == 100_000 and tries <= 8
}

test "no site takes more than 40 tries" (start: Elevation, balance: Elevation, seed: u32) {
  var rng = random.new(seed)
  (_, tries) =
    search(start, height => (1 + rng.below(1000)) * if height <= balance { 1 } else { -1 })
  expect tries <= 40
}
