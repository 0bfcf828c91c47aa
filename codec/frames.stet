// A frame is a report followed by its checksum.

import crc

pub const checksum_size = 4

// With the usual starting value of 0, a frame of four zero bytes would be a valid empty report, and
// that's just what silence can decode to. So the CRC starts from the letters "ICE!".
const checksum_start: u32 = 0x4943_4521

// Lowest byte first, so that the checksum continues the CRC's own order.
fn checksum(report: [u8]) -> [u8; checksum_size] { crc.crc32(checksum_start, report).le_bytes() }

pub fn seal(report: [u8]) -> List<u8> {
  claim result.size == report.size + checksum_size and result[..report.size] == report
  claim is_intact(result)

  concat([report, checksum(report)])
}

pub fn is_intact(frame: [u8]) -> Bool {
  end = frame.size - checksum_size
  end >= 0 and frame[end..] == checksum(frame[..end])
}

// A frame passes just if it's what its report would be sent as.
pub proof fn intact_is_sealed(frame: [u8]) {
  require frame.size >= checksum_size
  claim is_intact(frame) == (seal(frame[..frame.size - checksum_size]) == frame)
}
