// Writes a recording as a WAV file, under the same volume limit as the page.
import ./limit { limited }
import ./signal { sample_rate }

const bytes_a_sample = 2
const header_size = 44

pub fn encode(samples: [F32]) -> List<u8> {
  claim result.size == header_size + samples.size * bytes_a_sample
  claim are_comfortable(result[header_size..])

  var body = List<u8>()
  for sample in samples {
    body.put_le16(u16.wrap((F64(limited(F64(sample))) * 32767.0).to_int_clamped()))
  }

  chunk("RIFF", concat(["WAVE", chunk("fmt ", format()), chunk("data", body)]))
}

// Read as signed 16-bit numbers, none is beyond 0.3 of full scale.
spec fn are_comfortable(bytes: [u8]) -> Bool {
  every index in 0..bytes.size / 2 {
    word = Int(bytes[2 * index]) + 256 * Int(bytes[2 * index + 1])
    word <= 9830 or word >= 65_536 - 9830
  }
}

// This says that it's plain PCM, in one channel.
fn format() -> List<u8> {
  var bytes = List<u8>()
  bytes.put_le16(1)
  bytes.put_le16(1)
  bytes.put_le32(sample_rate)
  bytes.put_le32(sample_rate * bytes_a_sample)
  bytes.put_le16(bytes_a_sample)
  bytes.put_le16(bytes_a_sample * 8)
  bytes
}

fn chunk(name: Str, body: [u8]) -> List<u8> {
  var bytes = List<u8>()
  bytes.extend(name)
  bytes.put_le32(u32(body.size))
  bytes.extend(body)
  bytes
}
