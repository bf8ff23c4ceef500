// Times full-size searches. With arguments such as `photo 48`, it runs only the searches whose
// names start with them.

import ./drawn_surveys
import ./left_out
import ./lower_limit
import ./partly_seen
import ./scenery
import ./selections
import ./stopwatch { Stopwatch }
import ./surveys
import ./tiles
import ./unusual_inputs

fn main() {
  var watch = Stopwatch { only: Env.args().map(arg => "{arg}").join(" ") }
  if watch.wants("photo") { selections.search(edit watch, "photo", scenery.photograph()) }
  if watch.wants("heat") { selections.search(edit watch, "heat", scenery.heat_map()) }
  if watch.wants("tiles") { tiles.search(edit watch) }
  if watch.wants("partly_seen") { partly_seen.search(edit watch) }
  if watch.wants("left_out") { left_out.search(edit watch) }

  // These only run if they're named.
  if watch.only.starts_with("unusual_inputs") { unusual_inputs.search(edit watch) }
  if watch.only.starts_with("surveys") { surveys.search(edit watch) }
  if watch.only.starts_with("drawn_surveys") { drawn_surveys.search(edit watch) }
  if watch.only.starts_with("lower_limit") { lower_limit.search(edit watch) }
  Console.print("In all: {watch.total.ms()} ms")
}
