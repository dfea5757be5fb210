// Sends and releases replies on the built server, whose quotes take longer to screen than a change
// may.
import ./helpers { new_bank, start, stop }
import ./slow_lines { Ending, release_slow_line }

fn main() {
  server = start()
  bank = new_bank()
  for ending in Ending.all { release_slow_line(bank, :quotes, ending) }

  stop(server)
}
