// The notes that a cascade plays.
import ./rules/compass { stormward }
import ./rules/farm { Turbine }
import ./rules/game { Status }

// The pitch is in semitones above middle C, and the delay is in seconds.
pub data Note { pitch: Int, delay: F64 = 0.0 }

const pentatonic = [0, 2, 4, 7, 9]

// Each turbine that has swung plays a note, which climbs as the cascade goes downwind. It rings
// high if the turbine now faces the storm, and low if it doesn't.
pub fn for_swings(before: [Turbine], after: [Turbine]) -> List<Note> {
  var notes = List<Note>()
  for i, turbine in after {
    if before.get(i) == turbine { continue }
    step = turbine.pad.row + notes.size
    octave = step / pentatonic.size + if turbine.facing == stormward { 1 } else { -1 }
    notes.push(Note {
      pitch: 12 * octave + pentatonic[step % pentatonic.size],
      delay: 0.05 * F64(notes.size),
    })
  }

  notes
}

pub fn for_ending(status: Status) -> List<Note> {
  pitches: List<Int> = match status {
    :playing => []
    :aligned => [0, 7, 12, 16, 19, 24]
    :caught => [-5, -9, -12]
  }

  List.filled_by(pitches.size, i => Note { pitch: pitches[i], delay: 0.11 * F64(i) })
}
