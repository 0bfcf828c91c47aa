// Why what's heard of the padding doesn't matter.

import ../frames
import ../model
import ../parts
import ../rates { Rate }

pub proof fn first_part_is_counted(rate: Rate) {
  claim every size: Size {
    model.part_size(rate, 0, size + frames.checksum_size)
      == rates.sent_count(rate, size + frames.checksum_size)
  } by {
    parts.count_is(rate, 0, 8 * (size + frames.checksum_size) + 6)
  }
}
