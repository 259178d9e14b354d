// How hard a plan searches.

pub data Options {
  // How many times the search may take a job out and put it back. Each takes time in proportion to
  // jobs × stages, or jobs² × stages with due times. With 0, an order is built but not improved.
  // If the rush jobs can't go first, there are up to two more searches, with as many moves each.
  // Each group of jobs that's planned alone gets its own too.
  moves: Size = 50_000,

  // The same shop, order and options always give the same plan. Another seed may find a better one.
  seed: Int = 0,
}
