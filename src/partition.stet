// Sorts the nodes of an automaton into classes that no sequence of events can tell apart.

// For each node and event, the next node, or none if there isn't one.
pub type Moves = List<List<Size?>>

// `sizes` has the number of nodes in each class.
type Partition { class_of: List<Size>, sizes: List<Size> }

// Returns each node's *leader*, which is the first node in its class. Odd and even nodes begin in
// different classes, and a class is split whenever an event takes its nodes to different ones.
//
// Only the nodes that lead to one that has just changed class are looked at again. Looking at all
// of them in each round took half a minute on a chain of 1,000 states.
pub fn leaders(moves: Moves) -> List<Size> {
  var sources = List.filled(moves.size, List<Size>())
  for node, targets in moves {
    for target in targets {
      if target is some(next) { sources[next].push(node) }
    }
  }

  var partition = Partition {
    class_of: List.filled_by(moves.size, node => node % 2),
    sizes: [(moves.size + 1) / 2, moves.size / 2],
  }

  var suspects = Set<Size>()
  for node in 0..moves.size { suspects.add(node) }
  while not suspects.is_empty() {
    moved = partition.split(moves, suspects)
    suspects = Set()
    for node in moved { suspects.extend(sources[node]) }
  }

  var first_in_class = Map<Size, Size>()
  List.filled_by(moves.size, node => first_in_class.get_or_insert(partition.class_of[node], node))
}

// Returns the class that each event takes this node to.
pub fn next_classes(moves: Moves, class_of: [Size], node: Size) -> List<Size?> {
  claim node < moves.size and result == moves[node].map(next => class_at(class_of, next))

  moves[node].map(next => if next is some(to) { class_of[to] } else { none })
}

pub spec fn class_at(class_of: [Size], node: Size?) -> Size? { class_of.get(try node) }

// Groups the suspects by where they lead, and returns those that it gave a new class. A suspect
// leads to a class that's new since the last round, so it can't stay with a node that isn't one.
fn Partition.split(edit self, moves: Moves, suspects: Set<Size>) -> List<Size> {
  var groups = Map<(Size, List<Size?>), List<Size>>()
  for node in suspects {
    groups.get_or_insert((@class_of[node], next_classes(moves, @class_of, node)), []).push(node)
  }

  // A group that's all that is left of its class stays in it, so the largest goes last.
  var moved = List<Size>()
  for group in groups.values().sorted_by(nodes => nodes.size) {
    class = @class_of[group[0]]
    if @sizes[class] == group.size { continue }
    @sizes[class] -= group.size
    for node in group { @class_of[node] = @sizes.size }
    @sizes.push(group.size)
    moved.extend(group)
  }

  moved
}
