// The times of the interrupts that haven't been taken yet.

// A time, in cycles since the machine started.
pub type Cycle = Int where it >= 0

pub const no_limit: Cycle = Int.max_value()

// How many times go from the heap to the line at once.
const refill_size = 16

// The earliest times wait in line, in order. None in the heap is earlier than one in the line. A
// timer's times come in order, so they never need the heap.
pub type Queue {
  line: List<Cycle>,
  removed: Size,  // This many at the start of the line have been taken already.
  later: Heap<Cycle>,
} where removed <= line.size

pub fn Queue.new() -> Queue { Queue { line: [], removed: 0, later: Heap() } }

pub fn Queue.add(edit self, time: Cycle) {
  while @line.size > @removed and @line[@line.size - 1] > time {
    @later.push(@line.remove(@line.size - 1), is_earlier)
  }

  if @later.peek() is some(next) and next < time {
    @later.push(time, is_earlier)
  } else {
    @line.push(time)
  }
}

// Returns some of the earliest times, in order. There's at least one, unless the queue is empty.
pub fn Queue.upcoming(self) -> [Cycle] { @line[@removed..] }

// Returns no_limit if the queue is empty.
pub fn Queue.earliest(self) -> Cycle { @upcoming().first() else no_limit }

// Removes the first few of the upcoming times.
pub fn Queue.remove(edit self, count: Size) {
  require count <= @upcoming().size

  @removed += count
  if 2 * @removed > @line.size { @line.remove_range(0, replace(edit @removed, 0)) }
  if @line.is_empty() {
    while @line.size < refill_size and @later.pop(is_earlier) is some(time) { @line.push(time) }
  }
}

fn is_earlier(a: Cycle, b: Cycle) -> Bool { a < b }
