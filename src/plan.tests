import ./helpers { records_of }
import ./sampler { Sampling }

expect required_size(25, 8) == 2
expect required_size(25, 9) == 3
expect required_size(7, 100) == 7  // In floating point, this comes to just over 7.
expect required_size(0.01, 1) == 1
expect required_size(100, 9) == 9

fn three_aircraft() -> Records {
  records_of(["N1,,", "N2,,", "N3,,"], ["N1,10", "N2,30", "N3,20"], [])
}

test "the sample grows with the percentage, from the most hours down" {
  expect Plan.make(three_aircraft(), each<Percent>(0, 33.33)).sample == ["N2"]
  expect Plan.make(three_aircraft(), 33.34).sample == ["N2", "N3"]
  expect Plan.make(three_aircraft(), 100).sample == ["N2", "N3", "N1"]
}

// `answer_next` stands in for a bug in the Rust.
test "a sample that's too small is refused" {
  Sampling.sample.answer_next(["N2"])
  expect Plan.make(three_aircraft(), 50) fails WrongAnswer.too_small
}

test "a sample without the highest-time aircraft is refused" {
  Sampling.sample.answer_next(["N3", "N1"])
  expect Plan.make(three_aircraft(), 50) fails WrongAnswer.misses_highest_time
}
