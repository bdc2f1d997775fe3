// A test's browser never refuses a worker, so the page asks here first, where a test can say no.

pub port WorkerSupply {
  is_open() -> Bool
}

pub data AlwaysOpen {}

pub AlwaysOpen is WorkerSupply {
  fn is_open(self) -> Bool { true }
}
