// Renders a run, which is a part of a note in which it doesn't end, rewind or bend. Nearly all of
// the time goes here, and most of that on loading vectors.

import ./dot { Lanes, Rows, Sums, lanes, partial_sums, totals }
import ./filter { Filter, Groups, Phases, margin }
import ./model { blend_at, filtered, phase_at }
import ./speed { Fraction, Speed, fraction_bits, one_sample }

// This keeps a position within a run small. A longer block is several runs.
pub const longest_run = 4096

pub type Length = Int where 0 <= it <= longest_run

// A position in fixed point, counted from `tape[margin]`.
type Position = Size

// Its first sample is taken from position `start`.
pub data Run { tape: [F32], start: Fraction, speed: Speed }

inline fn Run.position(self, sample: Length) -> Position { @start + sample * @speed }

// Whether the tape has a margin on each side of a position.
inline fn Run.reaches(self, position: Int) -> Bool {
  (position >> fraction_bits) + 2 * margin < @tape.size
}

inline fn Run.has_room_for(self, length: Length) -> Bool { @reaches(@position(length) - @speed) }

// What the model gives for a position on this tape.
pub spec fn Run.sample_at(self, filter: Filter, position: Int) -> F32 {
  opaque

  middle = margin + position / one_sample + 1
  half = filter.taps() / 2
  if position < 0 or middle + half > @tape.size { return 0.0 }
  filtered(@tape[middle - half..middle + half], filter, position)
}

// Whether `out` starts with so many of the run's samples.
pub spec fn Run.is_in(self, out: [F32], count: Int, filter: Filter) -> Bool {
  require count <= out.size

  every i in 0..count { identical(out[i], @sample_at(filter, @start + i * @speed)) }
}

// Both give the same samples. Unrolled code is faster, but each copy of it takes nearly 1 MB.
pub type Code = unrolled | compact

// Call it from a `simd fn`.
pub inline fn Run.render(self, filter: Filter, code: Code, edit out: [F32]) {
  require out.size <= longest_run, @has_room_for(out.size)
  claim never panics
  claim terminates
  claim @is_in(out, out.size, filter)

  if code is :compact {
    @render_with(filter, filter.groups, edit out)
    return
  }

  // Each length of filter for up to three octaves gets its own copy of the code, with no loop over
  // the taps in it.
  match filter.groups {
    2 => @render_with(filter, 2, edit out)
    3 => @render_with(filter, 3, edit out)
    4 => @render_with(filter, 4, edit out)
    5 => @render_with(filter, 5, edit out)
    6 => @render_with(filter, 6, edit out)
    7 => @render_with(filter, 7, edit out)
    8 => @render_with(filter, 8, edit out)
    9 => @render_with(filter, 9, edit out)
    10 => @render_with(filter, 10, edit out)
    11 => @render_with(filter, 11, edit out)
    12 => @render_with(filter, 12, edit out)
    13 => @render_with(filter, 13, edit out)
    14 => @render_with(filter, 14, edit out)
    15 => @render_with(filter, 15, edit out)
    16 => @render_with(filter, 16, edit out)
    else => @render_with(filter, filter.groups, edit out)
  }
}

inline fn Run.render_with(self, filter: Filter, groups: Groups, edit out: [F32]) {
  require groups == filter.groups, out.size <= longest_run, @has_room_for(out.size)
  claim never panics
  claim terminates
  claim @is_in(out, out.size, filter)

  in_fours = out.size - out.size % 4
  if in_fours > 0 { @render_fours(filter, groups, edit out[..in_fours]) }

  // The last few go through the same additions, so a sample doesn't depend on where its block ends.
  for i in in_fours..out.size {
    invariant @is_in(out, i, filter)

    position = @position(i)
    sums = @sums_at(position, rows_at(position, filter, groups), groups)
    blend = F32(u32.wrap(position * filter.phases)) / F32(one_sample)
    out[i] = totals(sums, sums, sums, sums, [blend; lanes])[0]
  }
}

// Four samples share the work of adding up their lanes.
//
// Their rows are found a pass ahead, so that each is kept as a plain pointer. Otherwise every
// multiply-add gets an indexed address, which Intel's processors issue as two operations.
inline fn Run.render_fours(self, filter: Filter, groups: Groups, edit out: [F32]) {
  require groups == filter.groups, out.size <= longest_run, @has_room_for(out.size)
  proved require out.size % 4 == 0
  claim never panics
  claim terminates
  claim @is_in(out, out.size, filter)

  var position: Position = @start, blends = Blends.of(self, filter.phases)
  var rows = @four_rows_at(position, filter, groups)
  for four in 0..out.size / 4 {
    invariant position == @start + 4 * four * @speed
    invariant are_rows_at(rows.0, position, filter)
    invariant are_rows_at(rows.1, position + @speed, filter)
    invariant are_rows_at(rows.2, position + 2 * @speed, filter)
    invariant are_rows_at(rows.3, position + 3 * @speed, filter)
    invariant blends.are_at(position, @speed, filter.phases)

    // The fours that are done hold the model's samples.
    invariant @is_in(out, 4 * four, filter)

    // The last of the four is no further along than the run's last sample.
    prove (4 * four + 4) * @speed <= out.size * @speed

    @prefetch(position, groups)
    samples = totals(
      @sums_at(position, rows.0, groups),
      @sums_at(position + @speed, rows.1, groups),
      @sums_at(position + 2 * @speed, rows.2, groups),
      @sums_at(position + 3 * @speed, rows.3, groups),
      blends.next(),
    )

    // Each of the four has its own position, rows and blend.
    prove every k in 0..4 {
      identical(samples[k], @sample_at(filter, @start + (4 * four + k) * @speed))
    } by {
      cases k
    }

    for k in 0..4 { out[4 * four + k] = samples[k] }
    position += 4 * @speed
    rows = @four_rows_at(position, filter, groups)
  }
}

// Asks for input that's 128 samples of output away or a little more, since a filter has two groups
// or so for each unit of speed. With many voices taking turns, the processor doesn't foresee it.
// Four samples use up one cache line at four times the recording's speed, and two at eight times.
inline fn Run.prefetch(self, position: Position, groups: Groups) {
  ahead = margin + (position >> fraction_bits) + groups * (lanes + 64)
  @tape.prefetch(ahead)
  if groups > 8 { @tape.prefetch(ahead + lanes) }
}

inline fn Run.sums_at(self, position: Position, rows: Rows, groups: Groups) -> Sums {
  require rows.has_groups(groups), @reaches(position)
  claim every filter: Filter {
    if filter.groups == groups and are_rows_at(rows, position, filter) {
      identical(result.total(blend_at(position, filter.phases)), @sample_at(filter, position))
    }
  }

  half = groups * lanes
  middle = margin + (position >> fraction_bits) + 1
  partial_sums(@tape[middle - half..middle + half], rows, groups)
}

inline fn Run.four_rows_at(
  self,
  position: Position,
  filter: Filter,
  groups: Groups,
) -> (Rows, Rows, Rows, Rows) {
  require groups == filter.groups

  (
    rows_at(position, filter, groups),
    rows_at(position + @speed, filter, groups),
    rows_at(position + 2 * @speed, filter, groups),
    rows_at(position + 3 * @speed, filter, groups),
  )
}

spec fn are_rows_at(rows: Rows, position: Int, filter: Filter) -> Bool {
  opaque

  require position >= 0

  phase = phase_at(position, filter.phases)
  rows.has_groups(filter.groups)
    and identical(rows.before(), filter.row(phase))
    and identical(rows.after(), filter.row(phase + 1))
}

// Only the position's fraction matters, so it may be past the run's end.
inline fn rows_at(position: Position, filter: Filter, groups: Groups) -> Rows {
  require groups == filter.groups
  claim are_rows_at(result, position, filter)

  half = groups * lanes
  phase = ((position & (one_sample - 1)) * filter.phases) >> fraction_bits
  later = phase * half
  earlier = (filter.phases - 1) * half - later
  Rows {
    earlier: filter.weights[earlier..earlier + 2 * half],
    later: filter.weights[later..later + 2 * half],
  }
}

// How far each of four samples is from one phase to the next, in the lanes where `totals` wants it.
// That's the fraction in its position times the phases, so the whole part is meant to wrap away.
type Blends { fractions: [u32; lanes], stride: u32 }

// Whether they're for the four samples from a position on.
spec fn Blends.are_at(self, position: Int, speed: Speed, phases: Phases) -> Bool {
  opaque

  position >= 0 and @stride == 4 * speed * phases % one_sample and every k in 0..lanes {
    @fractions[k] == (position + k % 4 * speed) * phases % one_sample
  }
}

inline fn Blends.of(run: Run, phases: Phases) -> Blends {
  claim result.are_at(run.start, run.speed, phases)

  first = u32.wrap(run.start * phases)
  step = u32.wrap(run.speed * phases)
  var fractions = [u32(0); lanes]
  for k in 0..lanes { fractions[k] = first +% u32(k & 3) *% step }
  Blends { fractions, stride: 4 *% step }
}

inline fn Blends.next(edit self) -> Lanes {
  claim every position: Position {
    every speed: Speed {
      every phases: Phases {
        if (old self).are_at(position, speed, phases) {
          @are_at(position + 4 * speed, speed, phases) and every k in 0..lanes {
            identical(result[k], blend_at(position + k % 4 * speed, phases))
          }
        }
      }
    }
  }

  var blends = [F32(0); lanes]
  for k in 0..lanes { blends[k] = F32(@fractions[k]) / F32(one_sample) }
  for k in 0..lanes { @fractions[k] = @fractions[k] +% @stride }
  blends
}
