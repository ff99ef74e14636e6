// Writes 16-bit stereo WAV files.

pub data Frame { left: F32 = 0.0, right: F32 = 0.0 }

const frame_bytes = 4

// Anything beyond full scale is clipped.
pub fn encode(frames: [Frame], sample_rate: Int) -> List<u8> {
  var out = List<u8>()
  out.extend("RIFF")
  out.put_le32(u32(36 + frame_bytes * frames.size))
  out.extend("WAVEfmt ")
  out.put_le32(16)  // The size of the format, which follows.
  out.put_le16(1)   // Whole numbers, uncompressed.
  out.put_le16(2)   // Channels.
  out.put_le32(u32(sample_rate))
  out.put_le32(u32(sample_rate * frame_bytes))
  out.put_le16(frame_bytes)
  out.put_le16(16)  // Bits in a sample.
  out.extend("data")
  out.put_le32(u32(frame_bytes * frames.size))
  for frame in frames {
    out.put_le16(quantized(frame.left))
    out.put_le16(quantized(frame.right))
  }

  out
}

fn quantized(sample: F32) -> u16 {
  u16.wrap((sample * 32_767.0).round().to_int_clamped(-32_767, 32_767))
}
