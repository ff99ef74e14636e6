// A program that mustn't panic, and plays notes. test/no_panic.sh releases it as a user would, in a
// project of its own, where the package's claims aren't proved and so can't stand in for a guard.

must not panic

import resampler { Loop, Recording, Voice }

const rate = 48_000

// Says how many samples of the note were in a block before its release, and in one after it.
fn play(take voice: Voice, bend: F64?) -> Text {
  var short = [F32(0); 256], long = List.filled(20_000, F32(0))
  held = voice.render(edit short)
  if bend is some(semitones) { voice.set_pitch(semitones) }
  voice.release()
  released = voice.render(edit long)
  "{held} and {released}, {if voice.is_finished() { "finished" } else { "unfinished" }}"
}

fn matches(found: Str, expected: Str) -> Bool {
  if found != expected {
    Console.print("expected \"{expected}\", but found \"{found}\"")
  }

  found == expected
}

fn main() -> u8 {
  sustain = Loop { start: 2000, end: 6000, fade: 500 }
  recording = Recording.new(List.filled(10_000, F32(0.5)), 44_100, sustain)
  results = [
    matches(play(Voice.new(recording, 7.0, rate), none), "256 and 7009, finished"),
    matches(play(Voice.new_at(recording, 7.0, rate, 3000), 12.0), "256 and 3618, finished"),
  ]

  if results.has(false) { 1 } else { 0 }
}
