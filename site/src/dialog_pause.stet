// The half second after a dialog closes, in which the market ignores clicks. The click that closed
// it may be the first half of a double click, which the market didn't hear.

pub live is_on = run_out.running

pub fn begin() { run_out() }

pub fn end() { run_out.stop() }

action run_out() {
  restart if running

  await sleep(500ms)
}
