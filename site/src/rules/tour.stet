// The farms that a player meets in order. The first six each teach one thing.
import ./compass { Side }
import ./farm { Crank }
import ./puzzle { Puzzle }
import ./solver { has_shortcut }
import ./wake { Pad }

// A map has a letter for each turbine, and a slash between its rows. A solution lists its cranks,
// such as "A<" for turbine A to the left.
pub data Stop { title: Text, lesson: Text, map: Text, solution: Text }

pub const stops: List<Stop> = [
  Stop {
    title: "First Gust",
    lesson: "Crank turbine A one notch to the right, to face the storm. Its wake will do the rest.",
    map: "...A/..B.C/.D...E/F.....G",
    solution: "A>",
  },
  Stop {
    title: "Crooked Lane",
    lesson: "A wake leans to the side that its turbine faces, and swings everything in its lane that way.",
    map: "..A/.B.C/D...E/...F.G",
    solution: "A< A<",
  },
  Stop {
    title: "Dead Calm",
    lesson: "Equal wakes from opposite sides cancel. The turbine between them holds still, and throws no wake.",
    map: "..A.B/.C.D.E/F.G.H.I/...J",
    solution: "A> B<",
  },
  Stop {
    title: "After You",
    lesson: "Order matters. Sometimes a turbine downwind has to go first.",
    map: "...A/..B.C/.D.E.F/G.H.I.J",
    solution: "B< A<",
  },
  Stop {
    title: "Broadside",
    lesson: "A turbine that swings side-on to the storm throws its wake far across the farm.",
    map: "..A...B/.C.D.E.F/G.H...I.J/.K.....L",
    solution: "A< A< A<",
  },
  Stop {
    title: "There and Back",
    lesson: "A turbine that already faces the storm may still be worth cranking, for the sake of its wakes.",
    map: "...A/..B.C/.D...E/..F.G/...H",
    solution: "A< A>",
  },
  Stop {
    title: "Heart's Ease",
    lesson: "Nothing can strike the far row, so you'll have to crank those yourself. But in which order?",
    map: "..A...B/.C.D.E.F/..G.H.I/...J.K/....L",
    solution: "A< B> A<",
  },
  Stop {
    title: "The Breakwater",
    lesson: "Three crooked turbines stand in the far row, and there are six ways to take them.",
    map: "A.B.C.D.E/.F.G.H.I/..J.K.L/...M.N",
    solution: "D> C< B>",
  },
  Stop {
    title: "Gannet Ring",
    lesson: "One turbine behind the far row needs your hand too.",
    map: "..A.B.C/.D.E.F.G/H.I...J.K/.L.M.N.O/..P.Q.R",
    solution: "F> A> C> B>",
  },
  Stop {
    title: "The Steeple",
    lesson: "Two turbines can do all of the work.",
    map: "....A/...B.C/..D.E.F/.G.H.I.J/K.L.M.N.O",
    solution: "A< B< B> A<",
  },
  Stop {
    title: "Hourglass",
    lesson: "Whatever reaches the near rows has to pass through the narrows.",
    map: ".A.B.C.D/..E.F.G/...H.I/..J.K.L/.M.N.O.P",
    solution: "D< B> F> C>",
  },
  Stop {
    title: "Eye of the Storm",
    lesson: "Nineteen turbines, and five cranks are enough to align them all.",
    map: "..A.B.C/.D.E.F.G/H.I.J.K.L/.M.N.O.P/..Q.R.S",
    solution: "E< B< A> C> B<",
  },
]

pub const stop_count: Int = stops.size

pub fn Stop.puzzle(self) -> Puzzle {
  Puzzle.solved_by(read_map(@map), @solution.words().list().map(read_crank))
}

type Vetted { puzzle: Puzzle }
  claim @puzzle.has_true_par()

// This is worked out by the build, which stops if a farm can be aligned in less than its par.
const vetted: List<Vetted> = stops.map(vet)

fn vet(stop: Stop) -> Vetted {
  puzzle = stop.puzzle()
  if has_shortcut(puzzle) { panic("{stop.title} can be aligned in less than its par") }
  Vetted { puzzle }
}

pub fn puzzle_at(index: Int) -> Puzzle {
  claim result.has_true_par()

  vetted[index].puzzle
}

fn read_map(map: Str) -> List<Pad> {
  var pads = List<Pad>()
  for row, line in map.split('/').list() {
    for column, mark in line.bytes {
      if mark != '.' { pads.push(Pad { row, column }) }
    }
  }

  pads
}

fn read_crank(word: Str) -> Crank {
  Crank { turbine: Int(word[0] - 'A'), side: if word[1] == '<' { Side.left } else { Side.right } }
}
