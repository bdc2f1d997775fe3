// Runs each of the page's long jobs in a worker. If there's none to be had, or one stalls as it
// starts, the page does the job itself.
import worker

// A test's workers never fail to start, so the page asks for one here, where a test can say no.
pub port WorkerSupply {
  // Has a worker ready for the next job. If its script stalls or is empty, there's no answer.
  start() within 5s -> started | refused
}

pub data BrowserWorkers {}

pub BrowserWorkers is WorkerSupply {
  // A worker shows that it has started by doing a job that takes no time.
  fn start(self) -> WorkerSupply.start {
    if await worker.run(() => true) is none { :refused } else { :started }
  }
}

// Once a worker has stalled, the page does without them until it's reloaded.
var has_given_up = false

var is_starting = false
var busy_workers = 0

// Works on another core, so that the page stays responsive, or here if it can't get one.
pub fn work_out<R: Owned + Copy>(job: pure fn() -> R uses nothing) -> R {
  if not await start_a_worker() { return job() }
  @busy_workers += 1
  on_exit(() => @busy_workers -= 1)
  await worker.run(job) else job()
}

// Each job needs this, since it may get a new worker, which loads the script again.
fn start_a_worker() -> Bool {
  // Jobs take turns here, so that none takes the worker that was started for another.
  await until not @is_starting
  @is_starting = true
  on_exit(() => @is_starting = false)
  while not @has_given_up {
    match await WorkerSupply.start() {
      :started => return true
      // While another worker is busy, this one may only be waiting for a core.
      :timed_out => @has_given_up = @busy_workers == 0
      else => return false
    }
  }

  false
}
