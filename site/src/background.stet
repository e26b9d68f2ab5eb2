// Long work that shouldn't hold up the page.
import worker

// A browser that can't start a worker has to do the work on this thread.
pub fn run<R: Owned + Copy>(work: pure fn() -> R uses nothing) -> R {
  found = await worker.run(work)
  found else work()
}
