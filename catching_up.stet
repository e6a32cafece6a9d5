// Sending a peer again what it may have lost.

part of bracha

// Messages for the one peer that gave its position. `unavailable` has the broadcasts that the peer
// needs and that the user no longer has. Both lists go by sender and then by number.
pub data Answer<T: Owned> { messages: List<Message<T>> = [], unavailable: List<BroadcastId> = [] }

pub type PositionError = wrong_length | negative_count

PositionError is Shown {
  fn text(self) -> Text {
    match self {
      :wrong_length => "a position needs one count for each member"
      :negative_count => "a position can't have a negative count"
    }
  }
}

// Answers a peer's position, which is its `delivered`, with what this member has said about the
// broadcasts that the peer has room for next.
//
// `past_delivery` has to return the value that this member delivered, or none if its user no longer
// has it. It's only asked about broadcasts that the member has forgotten.
pub fn Member.answer<T: Key + Copy + Owned, E>(
  self,
  position: [Int],
  past_delivery: fn(BroadcastId) -> T? fails E,
) -> Answer<T> fails PositionError | E {
  claim if position.size != @group.size or any count in position { count < 0 } {
    fails PositionError
  } else if every id: BroadcastId { past_delivery(id) succeeds } {
    succeeds
  }

  claim if succeeds {
    every message: Message<T> {
      result.messages.has(message)
        == (@is_in_window(message.id, position) and @can_repeat(message, past_delivery))
    }
  }

  claim if succeeds {
    every id: BroadcastId {
      result.unavailable.has(id)
        == (@is_in_window(id, position) and @has_forgotten(id) and past_delivery(id) returns none)
    }
  }

  // Both lists are in order, and so have no repeats.
  claim if succeeds { result.is_in_order() }

  if position.size != @group.size { fail PositionError.wrong_length }
  if position.any(count => count < 0) { fail PositionError.negative_count }

  var answer = Answer<T> {}
  ids = @broadcasts_after(position)
  for at, id in ids {
    invariant every message: Message<T> {
      answer.messages.has(message)
        == (ids[..at].has(message.id) and @can_repeat(message, past_delivery))
    }

    invariant every other: BroadcastId {
      answer.unavailable.has(other)
        == (ids[..at].has(other) and @has_forgotten(other) and past_delivery(other) returns none)
    }

    invariant answer.is_in_order()

    prove every message in answer.messages { id_rank(message.id) < id_rank(id) }
    prove every other in answer.unavailable { id_rank(other) < id_rank(id) }
    if not @has_forgotten(id) {
      answer.messages += @own_messages(id)
    } else if past_delivery(id) is some(value) {
      answer.messages.push(Message { id, round: :ready, value })
    } else {
      answer.unavailable.push(id)
    }
  }

  answer
}

// Whether this member remembers sending a message, or knows from its user that it must have.
spec fn Member.can_repeat<T: Key + Copy + Owned, E>(
  self,
  message: Message<T>,
  past_delivery: fn(BroadcastId) -> T? fails E,
) -> Bool {
  if not @has_forgotten(message.id) { return @holds(@me, message) }
  message.round == :ready
    and past_delivery(message.id) returns some(value)
    and value == message.value
}

// The broadcasts within a window of a position that this member remembers or has forgotten, in
// order. A window may be far too large to count through.
fn Member.broadcasts_after(self, position: [Int]) -> List<BroadcastId> {
  require position.size == @group.size and every count in position { count >= 0 }
  claim every id: BroadcastId {
    result.has(id) == (@is_in_window(id, position) and (@instances.has(id) or @has_forgotten(id)))
  }

  claim is_ranked(result, id_rank)

  var ids = @under_way.keys().filter(id => 0 <= id.sequence - position[id.sender] < @group.window)
  for sender, count in position {
    invariant every id: BroadcastId {
      ids.has(id)
        == (@is_in_window(id, position)
          and (@under_way.has(id) or (id.sender < sender and id.sequence < @delivered[id.sender])))
    }

    invariant has_no_repeats(ids)

    if count >= @delivered[sender] { continue }
    spec earlier = ids
    for offset in 0..min(@delivered[sender] - count, @group.window) {
      invariant every id: BroadcastId {
        ids.has(id)
          == (earlier.has(id) or (id.sender == sender and count <= id.sequence < count + offset))
      }

      invariant has_no_repeats(ids)

      ids.push(BroadcastId { sender, sequence: count + offset })
    }
  }

  ids.sort_by(id => (id.sender, id.sequence))
  prove has_no_repeats(ids)
  ids
}

// What this member has sent about a broadcast that it remembers, in the order of the rounds.
fn Member.own_messages(self, id: BroadcastId) -> List<Message<T>> {
  claim every message: Message<T> {
    result.has(message) == (message.id == id and @holds(@me, message))
  }

  claim is_ranked(result, message => message_rank(message))

  var sent = List<Message<T>>()
  for round in [Round.propose, :echo, :ready] {
    if @statement(@me, id, round) is some(value) { sent.push(Message { id, round, value }) }
  }

  sent
}
