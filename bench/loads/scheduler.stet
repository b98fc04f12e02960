// A packet scheduler with 16-bit priorities, and a queue for each priority that's occupied.

import random
import veb { VebMap }

type Scheduler { queues: VebMap<Deque<Int>> }

fn Scheduler.enqueue(edit self, priority: Int, packet: Int) {
  if edit @queues.get(priority) is some(queue) {
    queue.push_back(packet)
  } else {
    var queue = Deque<Int>()
    queue.push_back(packet)
    @queues.insert(priority, queue)
  }
}

fn Scheduler.dequeue(edit self) -> Int? {
  priority = try @queues.minimum()?.key
  edit queue = try @queues.get(priority)
  packet = queue.pop_front()
  if queue.is_empty() { @queues.remove(priority) }
  packet
}

// Packets arrive in bursts, and are sent until only `occupied` priorities are left. Now and then
// the link catches up, so that none starves. Returns a checksum of the order that they were sent
// in.
pub fn run(packets: Size, occupied: Size) -> Int {
  var scheduler = Scheduler { queues: VebMap<Deque<Int>>.new(16) }, rng = random.new(1)
  var arrived = 0, checksum = 0
  while arrived < packets {
    burst = min(1 + rng.below(64), packets - arrived)
    for packet in arrived..arrived + burst { scheduler.enqueue(rng.below(1 << 16), packet) }
    arrived += burst

    backlog = if arrived < packets and rng.below(1 << 14) != 0 { occupied } else { 0 }
    while scheduler.queues.size > backlog and scheduler.dequeue() is some(packet) {
      checksum = checksum *% 31 +% packet
    }
  }

  checksum
}
