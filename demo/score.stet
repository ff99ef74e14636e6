// The start of Bach's Prelude in C, from The Well-Tempered Clavier, spread over more octaves.

pub const notes_in_bar = 16

// Each bar breaks a chord of five keys. Middle C is 60.
const chords: List<[Int; 5]> = [
  [60, 64, 67, 72, 76],
  [60, 62, 69, 74, 77],
  [59, 62, 67, 74, 77],
  [60, 64, 67, 72, 76],
  [60, 64, 69, 76, 81],
  [60, 62, 66, 69, 74],
  [59, 62, 67, 74, 79],
  [59, 60, 64, 67, 72],
  [57, 60, 64, 67, 72],
  [50, 57, 62, 66, 72],
  [55, 59, 62, 67, 71],
  [55, 58, 64, 67, 73],
  [53, 57, 62, 69, 74],
  [53, 56, 62, 65, 71],
  [52, 55, 60, 67, 72],
  [52, 53, 57, 60, 65],
  [50, 53, 57, 60, 65],
  [43, 50, 55, 59, 65],
  [48, 52, 55, 60, 64],
]

// The last bar runs up six octaves, to the top key of a piano.
const last_bar = [36, 43, 48, 55, 60, 64, 67, 72, 76, 79, 84, 88, 91, 96, 103, 108]

// How far each key from C to B is from equal temperament in Werckmeister III, a tuning of Bach's
// time. It puts most notes between two keys.
const cents_off = [0.0, -9.8, -7.8, -5.9, -9.8, -2.0, -11.7, -3.9, -7.8, -11.7, -3.9, -7.8]

// The pitch of each sixteenth note, on the scale of the keys.
pub fn pitches() -> List<F64> {
  var keys = List<Int>()
  for chord in chords {
    figure = [0, 1, 2, 3, 4, 2, 3, 4].map(place => chord[place])

    // The bass goes down an octave, and the repeat is an echo an octave up.
    keys.push(figure[0] - 12)
    keys.extend(figure[1..])
    keys.append(figure.map(key => key + 12))
  }

  keys.extend(last_bar)
  keys.map(key => F64(key) + cents_off[key % 12] / 100.0)
}
