// Counting arguments about lists that have one item for each node.
part of cluster

// Finds an honest node whose item passes, given that more pass than there are faulty nodes.
spec fn honest_among<T: Exact>(items: [T], faulty: [Bool], passes: fn(T) -> Bool) -> Int {
  claim if items.size == faulty.size
      and items.count(passes) > faulty.count(is_faulty => is_faulty) {
    is_honest(faulty, result) and passes(items[result])
  }

  if items.size == 0 or items.size != faulty.size { return 0 }
  last = items.size - 1
  if not faulty[last] and passes(items[last]) { return last }
  honest_among(items[..last], faulty[..last], passes)
}

// Finds an honest node that's in both of two quorums.
spec fn honest_in_both<T: Exact>(
  first: [T],
  second: [T],
  faulty: [Bool],
  in_first: fn(T) -> Bool,
  in_second: fn(T) -> Bool,
) -> Int {
  require first.size == faulty.size, second.size == faulty.size
  claim if first.count(in_first) + second.count(in_second)
      > faulty.size + faulty.count(is_faulty => is_faulty) {
    is_honest(faulty, result) and in_first(first[result]) and in_second(second[result])
  }

  if faulty.size == 0 { return 0 }
  last = faulty.size - 1
  if not faulty[last] and in_first(first[last]) and in_second(second[last]) { return last }
  honest_in_both(first[..last], second[..last], faulty[..last], in_first, in_second)
}

proof fn count_grows<T: Exact>(first: [T], second: [T], passes: fn(T) -> Bool) {
  require first.size == second.size
  require every id in 0..first.size {
    if passes(first[id]) { passes(second[id]) }
  }

  claim first.count(passes) <= second.count(passes)

  if first.size > 0 {
    count_grows(first[..first.size - 1], second[..first.size - 1], passes)
  }
}
