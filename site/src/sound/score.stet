// Turns the strengths of beats into notes.
import ../rules/reading { Reading }
import ./synth { Instrument, Note }

pub const beat_time = 440ms

// A beat's volume is this times its strength, just as if that many chimes had sounded. The most
// wheels that a tower has can all strike without clipping.
pub const strike_volume = 0.12

// The tower rings a bell, and the bench answers a fifth higher on wood.
pub table Voice | instrument: Instrument | pitch: F64 {
  tower         | :bell                  | 440.0
  bench         | :marimba               | 659.3
}

// The clock ticks on every beat, so that the silent ones can be counted.
pub fn solo(voice: Voice, strengths: [Int]) -> List<Note> {
  ticks(strengths.size) + strikes(voice, strengths, 0.5)
}

// The tower is on the left and the bench on the right, so a difference leans to one ear.
pub fn duet(tower: [Int], bench: [Int]) -> List<Note> {
  ticks(tower.size) + strikes(:tower, tower, 0.1) + strikes(:bench, bench, 0.9)
}

// Where the tower isn't known, the bench plays alone, since a duet would say that it's silent.
pub fn of_reading(reading: Reading) -> List<Note> {
  match reading.tower {
    some(tower) => duet([tower], [reading.bench])
    none => solo(:bench, [reading.bench])
  }
}

// These are two of the Westminster changes, in the chime's own key.
const peal = [440.0, 554.4, 493.9, 329.6, 440.0, 493.9, 554.4, 440.0]

// The beats up to midnight. After a breath, the great bells ring a peal for a win, or else toll
// once.
pub fn finale(strengths: [Int], is_won: Bool) -> List<Note> {
  var notes = solo(:tower, strengths), at = time_of(strengths.size + 1)
  if is_won {
    for i, pitch in peal {
      notes.push(Note { at, instrument: :great_bell, pitch, volume: 0.25 })
      at += time_of(if i % 4 == 3 { 2 } else { 1 })
    }
  }

  notes + [Note { at, instrument: :great_bell, pitch: 220.0, volume: 0.45 }]
}

fn time_of(beat: Int) -> F64 { F64(beat * beat_time.ms()) / 1000.0 }

fn ticks(count: Size) -> List<Note> {
  List.filled_by(count, i => {
    pitch = if i % 2 == 0 { 1500.0 } else { 1200.0 }
    Note { at: time_of(i), instrument: :tick, pitch, volume: 0.04 }
  })
}

fn strikes(voice: Voice, strengths: [Int], pan: F64) -> List<Note> {
  var notes = List<Note>()
  for i, strength in strengths {
    if strength == 0 { continue }
    volume = strike_volume * F64(strength)
    notes.push(Note {
      at: time_of(i),
      instrument: voice.instrument,
      pitch: voice.pitch,
      volume,
      pan,
    })
  }

  notes
}
