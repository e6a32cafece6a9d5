// The order of the lists that calls return.

part of bracha

// Whether each item ranks above all those before it.
spec fn is_ranked<Item: Exact>(items: [Item], rank: fn(Item) -> Int) -> Bool {
  every at, item in items {
    every earlier in 0..at { rank(items[earlier]) < rank(item) }
  }
}

proof fn ranked_lists_are_equal<Item: Exact + Equal>(
  first: [Item],
  second: [Item],
  rank: fn(Item) -> Int,
) {
  decreases first.size
  require is_ranked(first, rank) and is_ranked(second, rank)
  require (every item in first { second.has(item) }) and every item in second { first.has(item) }
  claim first == second

  if first.size > 0 or second.size > 0 { ranked_lists_are_equal(first[1..], second[1..], rank) }
}

// A misquoting echo, then a misquoting ready, then an equivocation.
spec fn report_rank<T: Key + Copy + Owned>(report: Misbehavior<T>) -> Int {
  if report.offense is :misquote(_) { Int(report.message.round) } else { 3 }
}

// Whether these reports are all about one broadcast, and in order, so that none is repeated. Any
// report but a misquote or an equivocation comes alone.
spec fn are_in_order_about<T: Key + Copy + Owned>(
  reports: [Misbehavior<T>],
  id: BroadcastId,
) -> Bool {
  is_ranked(reports, report => report_rank(report)) and every report in reports {
    report.message.id == id
      and (reports.size == 1 or report.offense is :misquote(_) | :equivocation(_))
  }
}

// By sender, and then by number.
spec fn id_rank(id: BroadcastId) -> Int { id.sender * (1 << 64) + id.sequence }

spec fn message_rank<T: Owned>(message: Message<T>) -> Int {
  3 * id_rank(message.id) + Int(message.round)
}

spec fn has_no_repeats(ids: [BroadcastId]) -> Bool {
  every at, id in ids {
    every earlier in 0..at { ids[earlier] != id }
  }
}

spec fn Answer.is_in_order(self) -> Bool {
  is_ranked(@messages, message => message_rank(message)) and is_ranked(@unavailable, id_rank)
}

internal proof fn answers_are_equal<T: Key + Copy + Owned>(first: Answer<T>, second: Answer<T>) {
  require first.is_in_order() and second.is_in_order()
  require every message: Message<T> { first.messages.has(message) == second.messages.has(message) }
  require every id: BroadcastId { first.unavailable.has(id) == second.unavailable.has(id) }
  claim first == second

  // The same items can only be put in order in one way.
  ranked_lists_are_equal(first.messages, second.messages, message => message_rank(message))
}
