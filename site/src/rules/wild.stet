// Farms that are made up from a number. The same number always gives the same farm.
import random { Rng }
import ./compass { Side, notches_between, stormward }
import ./farm { Crank }
import ./puzzle { Puzzle }
import ./solver { has_shortcut, obvious_moves }
import ./wake { Pad }

pub table Force | title: Str | rows: Int | columns: Int | turbines: Size | par: Int {
  breeze        | "Breeze"   | 4         | 7            | 10             | 2
  gale          | "Gale"     | 4         | 9            | 14             | 3
  tempest       | "Tempest"  | 5         | 9            | 18             | 4
}

pub const seed_count = 100_000
pub type Seed = Int where 0 <= it < seed_count

const fewest_tries = 60

// Draws puzzles at random, and keeps the liveliest one that has no shortcut.
pub fn generate(force: Force, seed: Seed) -> Puzzle {
  claim result.has_true_par() and result.par() == force.par

  var rng = random.stream(seed, Int(force))
  pads = draw_pads(force, edit rng)
  var best: Puzzle? = none, best_appeal = -1, tries = 0
  loop {
    invariant if best is some(puzzle) { puzzle.has_true_par() and puzzle.par() == force.par }

    if tries >= fewest_tries and best is some(puzzle) { return puzzle }
    tries += 1
    candidate = Puzzle.solved_by(pads, draw_cranks(force, edit rng))
    score = appeal(candidate)
    if score > best_appeal and not has_shortcut(candidate) {
      (best, best_appeal) = (some(candidate), score)
    }
  }
}

fn draw_pads(force: Force, edit rng: Rng) -> List<Pad> {
  var places = List<Pad>()
  for row in 0..force.rows {
    for column in row % 2..force.columns by 2 { places.push(Pad { row, column }) }
  }

  rng.sample(places, force.turbines).sorted_by(pad => (pad.row, pad.column))
}

// The cranks are in the upwind half of the farm, where they have room to cascade.
fn draw_cranks(force: Force, edit rng: Rng) -> List<Crank> {
  var cranks = List<Crank>()
  for _ in 0..force.par {
    cranks.push(Crank { turbine: rng.below(force.turbines / 2), side: Side.all[rng.below(2)] })
  }

  cranks
}

// A good farm starts with many turbines a little crooked, and doesn't yield to the obvious moves.
fn appeal(puzzle: Puzzle) -> Int {
  crooked = puzzle.start.turbines.count(it => 1 <= notches_between(it.facing, stormward) <= 2)
  crooked + if obvious_moves(puzzle.start) > puzzle.par() { 3 } else { 0 }
}
