// A test's browser never refuses a worker, so the page asks here first, where a test can say no.
import worker

pub port WorkerSupply {
  is_open() -> Bool
}

pub data AlwaysOpen {}

pub AlwaysOpen is WorkerSupply {
  fn is_open(self) -> Bool { true }
}

// Works on another core, so that the page stays responsive, or here if it can't get one.
pub fn work_out<R: Owned + Copy>(job: pure fn() -> R uses nothing) -> R {
  found: R? = if WorkerSupply.is_open() { await worker.run(job) } else { none }
  found else job()
}
