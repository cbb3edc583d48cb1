import random

test "times come out in order, however they went in" (seed: u64) {
  var rng = random.new(seed), queue = Queue.new(), model = List<Int>()
  for round in 0..10 {
    disorder = [1, 5, 1000][rng.below(3)]
    for i in 0..rng.below(50) {
      time = 50 * round + i + rng.below(disorder)
      queue.add(time)
      model.push(time)
    }

    model.sort()
    for _ in 0..rng.below(12) {
      expect queue.list() == model
      upcoming = queue.upcoming().map(time => Int(time))
      expect model.starts_with(upcoming) and queue.earliest() == model.first()
      count = min(rng.below(20), upcoming.size)
      queue.remove(count)
      model.remove_range(0, count)
    }
  }
}
