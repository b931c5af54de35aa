// Keeps one time for each task, and knows which is the earliest.
//
// It's a tournament tree, which replays one path when a time changes. That needs no allocation and
// no unpredictable branch, and measured 1.6 to 2.8 times as fast as a binary heap.

// The time of a task that isn't waiting for anything.
pub const no_time = Int.max_value()

pub data Entry { time: Int, task: Size } where time >= 0

// The leaves are the second half of the list, in task order. Node i is the winner of nodes 2i and
// 2i + 1, and node 0 is unused.
pub type Tournament { nodes: List<Entry> } where nodes.size >= 2 and nodes.size % 2 == 0
  claim every at in 1..@nodes.size / 2 { is_decided(@nodes, at) }
  claim every at in @nodes.size / 2..@nodes.size {
    @nodes[at].time == no_time or @nodes[at].task == at - @nodes.size / 2
  }

// Returns a tournament in which no task has a time.
pub fn Tournament.new(tasks: Size) -> Tournament {
  claim result.size() >= tasks
  claim every task in 0..result.size() { result.time_of(task) == no_time }

  var leaves = 1
  while leaves < tasks { leaves *= 2 }
  Tournament { nodes: List.filled(2 * leaves, Entry { time: no_time, task: 0 }) }
}

// Returns the earliest time, and the first task that has it.
pub fn Tournament.earliest(self) -> Entry {
  claim every task in 0..@size() { result.time <= @time_of(task) }
  claim result.time == no_time or (result.task < @size() and @time_of(result.task) == result.time)

  prove every at in 1..@nodes.size { @nodes[1].time <= @nodes[at].time } by {
    root_is_no_later(self, at)
  }

  proof came_from_a_leaf(self, 1)
  @nodes[1]
}

pub fn Tournament.set(edit self, task: Size, time: Int) {
  claim @size() == (old self).size() and task < @size() and @time_of(task) == time
  claim every other in 0..@size() {
    other == task or @time_of(other) == (old self).time_of(other)
  }

  var at = @nodes.size / 2 + task, winner = Entry { time, task }
  @nodes[at] = winner
  while at > 1 {
    invariant 1 <= at < @nodes.size and @nodes[at] == winner and @nodes.size == (old @nodes).size
    invariant every node in 1..@nodes.size / 2 { node == at / 2 or is_decided(@nodes, node) }

    // A rival on the left wins a tie.
    rival = @nodes[at ^ 1]
    winner = if rival.time - (at & 1) < winner.time { rival } else { winner }
    at >>= 1
    @nodes[at] = winner
  }
}

// These are the terms that claims use.

pub spec fn Tournament.size(self) -> Int { @nodes.size / 2 }

pub spec fn Tournament.time_of(self, task: Int) -> Int {
  if 0 <= task < @size() { @nodes[@size() + task].time } else { no_time }
}

spec fn is_decided(nodes: [Entry], at: Int) -> Bool {
  0 < at
    and 2 * at + 1 < nodes.size
    and nodes[at]
      == if nodes[2 * at].time <= nodes[2 * at + 1].time {
        nodes[2 * at]
      } else {
        nodes[2 * at + 1]
      }
}

proof fn root_is_no_later(tournament: Tournament, at: Int) {
  require 1 <= at < tournament.nodes.size
  claim tournament.nodes[1].time <= tournament.nodes[at].time
  decreases at

  if at > 1 { root_is_no_later(tournament, at / 2) }
}

proof fn came_from_a_leaf(tournament: Tournament, at: Int) {
  require 1 <= at < tournament.nodes.size

  spec entry = tournament.nodes[at]
  claim entry.time == no_time or tournament.time_of(entry.task) == entry.time

  decreases tournament.nodes.size - at

  if at < tournament.size() {
    came_from_a_leaf(tournament, 2 * at)
    came_from_a_leaf(tournament, 2 * at + 1)
  }
}
