// A helper for the tests that go by statistics.

// Allows four standard deviations around the count that a chance leads us to expect.
pub fn is_likely(count: Int, trials: Int, chance: F64) -> Bool {
  mean = F64(trials) * chance
  F64(count).is_near(mean, 4.0 * (mean * (1.0 - chance)).sqrt())
}
