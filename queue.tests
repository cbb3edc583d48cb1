// A step adds a time, or if it's none, removes the earliest.
test "times come out in order, however they went in" (steps: List<u8?>) {
  var queue = Queue.new(), model = List<Int>()
  for step in steps {
    if step is some(time) {
      queue.add(time)
      model.push(time)
      model.sort()
    } else {
      queue.remove_earliest()
      if not model.is_empty() { model.remove(0) }
    }

    expect queue.earliest() == (model.first() else no_limit)
  }
}
