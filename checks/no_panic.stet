// A program that mustn't panic, and uses every call of the package. test/no_panic.sh releases it as
// a user would, in a project of its own, where the package's claims can't stand in for a guard.

must not panic

import resampler { Loop, Recording, SampleRate, Voice }

const rate = 48_000

// Says how many samples of the note were in a block before its release, and in one after it.
fn play(take voice: Voice, bend: F64?) -> Text {
  var short = [F32(0); 256], long = List.filled(20_000, F32(0))
  held = voice.render(edit short)
  if bend is some(semitones) { voice.set_pitch(semitones) }
  voice.release()
  released = voice.render(edit long)
  "{held} and {released}, {if voice.is_finished() { "finished" } else { "unfinished" }}"
}

// Nothing is known about these arguments, so the release has to accept each call for any that a
// user could pass. It gives the words of any refusal.
fn play_anything(
  samples: [F32],
  sample_rate: Int,
  sustain: Loop?,
  semitones: F64,
  offset: Int?,
  bend: F64?,
) -> Text {
  {
    recording = Recording.new(samples, SampleRate.of(sample_rate) else return "no rate", sustain)
    voice = if offset is some(at) {
      Voice.new_at(recording, semitones, recording.sample_rate, at)
    } else {
      Voice.new(recording, semitones, recording.sample_rate)
    }

    play(voice, bend)
  } catch refusal {
    "{refusal}"
  }
}

fn matches(found: Str, expected: Str) -> Bool {
  if found != expected {
    Console.print("expected \"{expected}\", but found \"{found}\"")
  }

  found == expected
}

fn main() -> u8 {
  sustain = Loop { start: 2000, end: 6000, fade: 500 }
  recording = Recording.new(List.filled(10_000, F32(0.5)), 44_100, sustain)
  results = [
    matches(play(Voice.new(recording, 7.0, rate), none), "256 and 7009, finished"),
    matches(play(Voice.new_at(recording, 7.0, rate, 3000), 12.0), "256 and 3618, finished"),
    matches(play_anything([0.5], rate, none, -60.0, 0, 60.0), "32 and 0, finished"),
    matches(play_anything([0.5], 0, none, 0.0, none, none), "no rate"),
    matches(
      play_anything([0.5, F32.nan()], rate, none, 0.0, none, none),
      "sample 1 isn't a number from -1e+30 to 1e+30",
    ),
    matches(
      play_anything([0.5], rate, Loop { start: 0, end: 2 }, 0.0, none, none),
      "the loop 0..2 is empty, or isn't inside the recording",
    ),
    matches(
      play_anything([0.5], rate, Loop { start: 0, end: 1, fade: 1 }, 0.0, none, none),
      "the fade of 1 is negative, or is longer than the loop 0..1 or than what comes before it",
    ),
    matches(
      play_anything([0.5], rate, none, 0.0, 2, none),
      "an offset of 2 isn't from 0 to the recording's size, which is 1",
    ),
    matches(
      play_anything([0.5], rate, none, 0.0, none, 61.0),
      "a pitch of 61 semitones isn't within 5 octaves of the recording's speed"
        + ", counting any difference in sample rates",
    ),
  ]

  if results.has(false) { 1 } else { 0 }
}
