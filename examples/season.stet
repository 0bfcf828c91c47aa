// A probe sends a report every day as the ice carries it away, at the highest rate that the link
// can bear. One day in five is printed.

import ../glacier { Confidence, Decoder }
import ../ice { Channel, Site }

const days = 120
const drift_m_per_day = 0.9

// The link is measured before the day's drift, so the rate allows for it having faded since.
const margin_db = 1.0

fn reading(day: Int) -> Text {
  pressure_kpa = 610.0 + 45.0 * (F64(day) / 9.0).sin()
  "day={day} pressure={pressure_kpa.to_fixed(1)}kPa tilt={(F64(day) * 0.11).to_fixed(1)}"
}

fn main() {
  var channel = Channel.new(Site {}, 1), decoder = Decoder.new(), received = List<Confidence>()
  var recovered = 0, bits_sent = 0, bits_unpunctured = 0
  Console.print("day  link dB  rate            bad bits  report")
  for day in 1..=days {
    rate = glacier.rate_for(channel.snr_db() - margin_db)
    channel.drift(drift_m_per_day)

    report = reading(day)
    sent = glacier.encode(rate, report)
    channel.transmit(sent, edit received)
    bits_sent += sent.size
    bits_unpunctured += glacier.bit_count(:one_half, report.size)

    outcome = {
      text = decoder.decode(rate, received).utf8_lossy()
      recovered += 1
      text
    } catch refusal {
      "refused: {refusal}"
    }

    if day % 5 == 0 {
      var bad_bits = 0
      for index, confidence in received {
        bad_bits += Int(confidence == 0 or (confidence > 0) != sent.is_one(index))
      }

      link = channel.snr_db().to_fixed(1)
      Console.print(
        "{day.text().pad_start(3)}  {link.pad_start(7)}  {rate.name.pad_end(14)}  "
          + "{bad_bits.text().pad_start(8)}  {outcome}"
      )
    }
  }

  saved_percent = 100 * (bits_unpunctured - bits_sent) / bits_unpunctured
  Console.print(
    "Recovered {recovered} of {days} reports. Puncturing saved {saved_percent}% of the bits."
  )
}
