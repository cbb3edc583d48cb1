// The times of the interrupts that haven't been taken yet.

import hint

// A time, in cycles since the machine started.
pub type Cycle = Int where it >= 0

pub const no_limit: Cycle = Int.max_value()

// A timer's times come in order, so they can wait in line. Only the others need a heap.
pub type Queue { in_order: Deque<Cycle>, others: Heap<Cycle> }

pub fn Queue.new() -> Queue { Queue { in_order: Deque(), others: Heap() } }

pub fn Queue.add(edit self, time: Cycle) {
  if @in_order.last() is some(latest) and time < latest {
    @others.push(time, is_earlier)
  } else {
    @in_order.push_back(time)
  }
}

// Returns no_limit if the queue is empty.
pub inline fn Queue.earliest(self) -> Cycle {
  min(@in_order.first() else no_limit, @others.peek() else no_limit)
}

pub inline fn Queue.remove_earliest(edit self) {
  if @others.peek() is some(time) and time == @earliest() {
    hint.cold_path()
    @others.pop(is_earlier)
  } else {
    @in_order.pop_front()
  }
}

fn is_earlier(a: Cycle, b: Cycle) -> Bool { a < b }
