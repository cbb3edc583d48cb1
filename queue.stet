// The times of the interrupts that haven't been taken yet.

// A time, in cycles since the machine started.
pub type Cycle = Int where it >= 0

// The largest cycle count. A sleep can really reach it, so it never stands for "no time".
pub const last_cycle: Cycle = Int.max_value()

// How many times go from the heap to the line at once.
const refill_size = 16

// The earliest times wait in line, in order. None in the heap is earlier than one in the line. A
// timer's times come in order, so they never need the heap.
pub type Queue {
  line: List<Cycle>,
  removed: Size,  // This many at the start of the line have been taken already.
  later: Heap<Cycle>,
} where removed <= line.size
  claim is_in_order(@line[@removed..]) and is_heap(@later.items(), is_earlier)
  claim every time in @later.items() { @removed < @line.size and @line[@line.size - 1] <= time }

// All of the times, earliest first.
pub spec fn Queue.times(self) -> [Cycle] {
  claim is_in_order(result)
  claim every time: Cycle {
    result.count_of(time) == count_in(@line[@removed..], @later, time)
  }

  @line[@removed..] + @later.items().sorted()
}

pub spec fn is_in_order(times: [Cycle]) -> Bool {
  every i in 0..times.size {
    every k in 0..i { times[k] <= times[i] }
  }
}

pub fn Queue.new() -> Queue {
  claim result.times().is_empty()

  Queue { line: [], removed: 0, later: Heap() }
}

// The times may be in any order.
pub fn Queue.of(take times: List<Cycle>) -> Queue {
  claim is_permutation(result.times(), old times)

  times.sort()
  Queue { line: times, removed: 0, later: Heap() }
}

pub fn Queue.add(edit self, time: Cycle) {
  claim every other: Cycle {
    @times().count_of(other) == (old self).times().count_of(other) + Int(other == time)
  }

  while @line.size > @removed and @line[@line.size - 1] > time {
    invariant is_in_order(@line[@removed..]) and is_heap(@later.items(), is_earlier)
    invariant every other in @later.items() {
      if @removed < @line.size { @line[@line.size - 1] <= other } else { time < other }
    }

    invariant every other: Cycle {
      count_in(@line[@removed..], @later, other) == (old self).times().count_of(other)
    }

    @later.push(@line.remove(@line.size - 1), is_earlier)
  }

  if @later.peek() is some(next) and next < time {
    @later.push(time, is_earlier)
  } else {
    @line.push(time)
  }
}

// Returns a copy of all of the times, earliest first.
pub fn Queue.list(self) -> List<Cycle> {
  claim result == @times()

  @line[@removed..] + @later.unordered().sorted()
}

// Returns some of the earliest times, in order. There's at least one, unless the queue is empty.
pub fn Queue.upcoming(self) -> [Cycle] {
  claim result.is_prefix_of(@times()) and result.is_empty() == @times().is_empty()

  @line[@removed..]
}

pub fn Queue.earliest(self) -> Cycle? {
  claim result == @times().first()

  @upcoming().first()
}

// Removes the first few of the upcoming times.
pub fn Queue.remove(edit self, count: Size) {
  require count <= @upcoming().size
  claim @times() == (old self).times()[count..]

  spec rest = @times()[count..]
  prove rest == @line[@removed + count..] + @later.items().sorted()
  @removed += count
  if 2 * @removed > @line.size { @line.remove_range(0, replace(edit @removed, 0)) }
  if @line.is_empty() {
    while @line.size < refill_size and @later.pop(is_earlier) is some(time) {
      invariant every other in @later.items() { @line.is_empty() or @line[@line.size - 1] <= other }
      invariant every other: Cycle { count_in(@line, @later, other) == rest.count_of(other) }

      @line.push(time)
    }
  }

  proof only_one_order(@times(), rest)
}

fn is_earlier(a: Cycle, b: Cycle) -> Bool { a < b }

spec fn count_in(line: [Cycle], later: Heap<Cycle>, time: Cycle) -> Int {
  line.count_of(time) + later.items().count_of(time)
}

pub proof fn only_one_order(a: [Cycle], b: [Cycle]) {
  require is_in_order(a), is_in_order(b), every time: Cycle { a.count_of(time) == b.count_of(time) }
  claim a == b

  permutation_sorted(a, b, is_earlier)
}
