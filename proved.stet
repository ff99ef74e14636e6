// Rules that take several calls to state. Nothing runs these, and they're here for their claims.

import ./filter { margin }
import ./recording { Recording }
import ./resampler { Voice, bend_twins, render_twins, same_lap_is_last }
import ./speed { SampleRate, one_sample }

// Renders `size` samples of a note all at once, and again in these blocks and one more for any that
// are left.
pub fn blocks_make_no_difference(voice: Voice, size: Size, blocks: [Size]) -> ProofOnly<Bool> {
  claim result

  var at_once = copy voice, whole = List.filled(size, F32(1))
  _ = at_once.render(edit whole)

  var in_blocks = copy voice, joined = List.filled(size, F32(2)), done: Size = 0
  for block in blocks {
    invariant done <= size and joined.size == size
    invariant every i in 0..done { identical(joined[i], voice.sample(i)) }
    invariant every i in 0..size - done { identical(in_blocks.sample(i), voice.sample(done + i)) }

    end = min(done + block, size)
    _ = in_blocks.render(edit joined[done..end])
    done = end
  }

  _ = in_blocks.render(edit joined[done..])
  proof_only(identical(joined, whole))
}

// Plays a note from its start. If that brings it exactly to `offset`, which is before the end of
// any loop, then it's the very voice that `new_at` gives. So no bend or release can tell them
// apart.
pub fn offset_skips_ahead(
  recording: Recording,
  semitones: F64,
  output_rate: SampleRate,
  offset: Size,
  skipped: Size,
) -> ProofOnly<Bool> {
  proved require if recording.source.sustain is some(part) { offset < part.end }
  claim if succeeds { result }

  var from_start = Voice.new(recording, semitones, output_rate)
  var block = List.filled(skipped, F32(0))
  _ = from_start.render(edit block)
  partway = Voice.new_at(recording, semitones, output_rate, offset)
  proof_only(identical(partway, from_start) or from_start.position() != offset * one_sample)
}

// A voice is bent to a pitch, unless that's refused, and then renders a block.
pub data Step { semitones: F64, size: Size }

// Plays a new note with a release between two lists of steps, and beside it a new note with no loop
// that has the same offset, and the laps written out as far as `exit`. If that's the exit for the
// place of the release, then every block is the same, and the two finish together.
pub fn release_is_written_out(
  edit voice: Voice,
  edit twin: Voice,
  exit: Size,
  before: [Step],
  after: [Step],
) -> ProofOnly<Bool> {
  proved require voice.is_looping() and voice.has_twin(twin, exit)
  proved require voice.position() == twin.position()
  claim result

  spec source = voice.source()
  spec var is_same = true
  for step in before {
    invariant if twin.position() < (exit - margin) * one_sample {
      is_same and voice.is_held_with(twin)
    }

    bend_twins(edit voice, edit twin, step.semitones)
    is_same_block = render_twins(edit voice, edit twin, exit, step.size)
    spec is_same = is_same and is_same_block
  }

  spec is_right_exit = source.is_exit_for(twin.position(), exit)
  spec held = voice
  voice.release()
  prove if is_right_exit { voice.is_leaving_with(twin, exit) } by {
    same_lap_is_last(held, voice, twin, exit)
  }

  for step in after {
    invariant if is_right_exit { is_same and voice.is_leaving_with(twin, exit) }

    bend_twins(edit voice, edit twin, step.semitones)
    is_same_block = render_twins(edit voice, edit twin, exit, step.size)
    spec is_same = is_same and is_same_block
  }

  proof_only(is_same or not is_right_exit)
}

// However it's bent, a released note has finished by the time that the lowest pitch would take for
// the whole recording and 1,024 samples more.
pub fn released_note_finishes(edit voice: Voice, steps: [Step]) -> ProofOnly<Bool> {
  proved require voice.is_looping()
  claim result

  voice.release()
  spec released = voice
  for at, step in steps {
    invariant voice.is_finished()
      or voice.position()
        >= released.position() + steps[..at].sum(done => done.size) * (one_sample / 32)

    voice.set_pitch(step.semitones) catch _ {}
    var block = List.filled(step.size, F32(0))
    _ = voice.render(edit block)
  }

  proof_only(
    voice.is_finished() or steps.sum(done => done.size) < 32 * (released.recorded_size() + 1024)
  )
}
