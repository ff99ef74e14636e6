// Turns a pitch into the speed at which a recording is played.

// Speeds and positions are in fixed point, so that adding them up is exact. A float would drift.
pub const fraction_bits = 32
pub const one_sample = 1 << fraction_bits

// A part of a sample.
pub type Fraction = Int where 0 <= it < one_sample

// How far a recording can be moved up or down.
pub const max_octaves = 5
pub const max_semitones = 12 * max_octaves

// How far a voice moves through its recording for each sample of output. `one_sample` is the
// recording's own speed.
pub type Speed = Int where one_sample >> max_octaves <= it <= one_sample << max_octaves

// Samples per second.
pub type SampleRate = Int where it > 0

pub data PitchOutOfRange { semitones: F64 }

PitchOutOfRange is Shown {
  fn text(self) -> Text {
    "a pitch of {@semitones} semitones isn't within {max_octaves} octaves of the recording's speed"
      + ", counting any difference in sample rates"
  }
}

// The speed that a pitch asks for, which doubles with each octave. It may be any float.
pub spec fn asked_for(semitones: F64, recording_rate: SampleRate, output_rate: SampleRate) -> F64 {
  ((semitones / 12.0).exp2() * F64(recording_rate) / F64(output_rate) * F64(one_sample)).round()
}

// Whether a speed is from 1/32 of the recording's own to 32 times it. A NaN isn't.
pub spec fn is_in_range(speed: F64) -> Bool {
  F64(one_sample / 32) <= speed <= F64(one_sample * 32)
}

// The speed that raises a recording by so many semitones, once the rates are allowed for.
pub fn of_pitch(semitones: F64, recording_rate: SampleRate, output_rate: SampleRate) -> Speed {
  spec wanted = asked_for(semitones, recording_rate, output_rate)

  claim succeeds == is_in_range(wanted)
  claim if succeeds { F64(result) == wanted }

  ratio = (semitones / 12.0).exp2() * F64(recording_rate) / F64(output_rate)
  nearest(ratio * F64(one_sample)) else fail PitchOutOfRange { semitones }
}

fn nearest(exact: F64) -> Speed? {
  claim (result is not none) == is_in_range(exact.round())
  claim if result is some(speed) { F64(speed) == exact.round() }

  Speed.of(try exact.round().to_int())
}
