// Counting arguments about lists that have one item for each node.
part of cluster

// Finds an honest node whose item passes, given that more pass than there are faulty nodes.
pub spec fn honest_among<T: Exact>(items: [T], faulty: [Bool], passes: fn(T) -> Bool) -> Int {
  claim if items.size == faulty.size
      and items.count(passes) > faulty.count(is_faulty => is_faulty) {
    is_honest(faulty, result) and passes(items[result])
  }

  if items.size == 0 or items.size != faulty.size { return 0 }
  last = items.size - 1
  if not faulty[last] and passes(items[last]) { return last }
  honest_among(items[..last], faulty[..last], passes)
}

// Finds an honest node that's in both of two quorums.
spec fn honest_in_both<T: Exact>(
  first: [T],
  second: [T],
  faulty: [Bool],
  in_first: fn(T) -> Bool,
  in_second: fn(T) -> Bool,
) -> Int {
  require first.size == faulty.size, second.size == faulty.size
  claim if first.count(in_first) + second.count(in_second)
      > faulty.size + faulty.count(is_faulty => is_faulty) {
    is_honest(faulty, result) and in_first(first[result]) and in_second(second[result])
  }

  if faulty.size == 0 { return 0 }
  last = faulty.size - 1
  if not faulty[last] and in_first(first[last]) and in_second(second[last]) { return last }
  honest_in_both(first[..last], second[..last], faulty[..last], in_first, in_second)
}

proof fn count_grows<T: Exact>(
  first: [T],
  second: [T],
  in_first: fn(T) -> Bool,
  in_second: fn(T) -> Bool,
) {
  require first.size == second.size
  require every id in 0..first.size {
    if in_first(first[id]) { in_second(second[id]) }
  }

  claim first.count(in_first) <= second.count(in_second)

  last = first.size - 1
  if last >= 0 {
    count_grows(first[..last], second[..last], in_first, in_second)
  }
}

// If every honest node that's counted in one list is counted in another, only faulty ones are lost.
proof fn honest_carry_over<T: Exact>(
  first: [T],
  second: [T],
  faulty: [Bool],
  passes: fn(T) -> Bool,
) {
  require first.size == faulty.size, second.size == faulty.size
  require every id in 0..faulty.size {
    if not faulty[id] and passes(first[id]) { passes(second[id]) }
  }

  claim second.count(passes) >= first.count(passes) - faulty.count(is_faulty => is_faulty)

  last = faulty.size - 1
  if last >= 0 {
    honest_carry_over(first[..last], second[..last], faulty[..last], passes)
  }
}

proof fn all_honest_count<T: Exact>(items: [T], faulty: [Bool], passes: fn(T) -> Bool) {
  require items.size == faulty.size
  require every id in 0..faulty.size { faulty[id] or passes(items[id]) }
  claim items.count(passes) >= faulty.size - faulty.count(is_faulty => is_faulty)

  last = faulty.size - 1
  if last >= 0 { all_honest_count(items[..last], faulty[..last], passes) }
}
