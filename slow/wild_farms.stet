// Makes every wild farm, which takes a few minutes. That shows that each one gets made, and that no
// address has come to open another farm. Run it after changing the rules or upgrading Stet:
//
//     stet run slow/wild_farms.stet
import codec
import parallel
import sha256 { sha256 }
import /site/src/rules/wild { Force, Seed, seed_count }

// People have shared these addresses, so if a digest differs, it's the code that needs mending.
table published_digest(force: Force) -> Str {
  :breeze  => "0404c0cd142bae51"
  :gale    => "3728d375c4c12b81"
  :tempest => "e5cff5caa34340f1"
}

fn describe(force: Force, seed: Seed) -> Text {
  puzzle = wild.generate(force, seed)
  turbines = puzzle.start.turbines.map(it => "{it.pad.row},{it.pad.column},{it.facing}")
  "{turbines.join(" ")} par {puzzle.par()}"
}

fn main() -> u8 {
  seeds: List<Seed> = List.filled_by(seed_count, seed => seed)
  var status: u8 = 0
  for force in Force.all {
    farms = parallel.map(seeds, seed => describe(force, seed))
    digest = codec.hex(sha256(farms.join("\n"))[..8])
    if digest == published_digest(force) {
      Console.print("{force.name}: all {farms.size} farms are as they were")
    } else {
      Console.print("{force.name}: the farms have changed, and their digest is now {digest}")
      status = 1
    }
  }

  status
}
