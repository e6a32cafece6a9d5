// Sending a peer again what it may have lost.

part of bracha

// Messages for the one peer that gave its position. `unavailable` has the broadcasts that the peer
// needs and that the user no longer has. Both lists go by sender and then by number.
pub data Answer<T: Owned> { messages: List<Message<T>> = [], unavailable: List<BroadcastId> = [] }

pub type PositionError = wrong_length | negative_count

PositionError is Shown {
  fn text(self) -> Text {
    match self {
      :wrong_length => "a position needs one count for each member"
      :negative_count => "a position can't have a negative count"
    }
  }
}

// Answers a peer's position, which is its `delivered`, with what this member has said about the
// broadcasts that the peer has room for next.
//
// `past_delivery` has to return the value that this member delivered, or none if its user no longer
// has it. It's only asked about broadcasts that the member has forgotten.
pub fn Member.answer<T: Key + Copy + Owned, E>(
  self,
  position: [Int],
  past_delivery: fn(BroadcastId) -> T? fails E,
) -> Answer<T> fails PositionError | E {
  if position.size != @group.size { fail PositionError.wrong_length }
  if position.any(count => count < 0) { fail PositionError.negative_count }

  var answer = Answer<T> {}
  for id in @broadcasts_after(position) {
    if not @has_forgotten(id) {
      answer.messages += @own_messages(id)
    } else if past_delivery(id) is some(value) {
      answer.messages.push(Message { id, round: :ready, value })
    } else {
      answer.unavailable.push(id)
    }
  }

  answer
}

// The broadcasts within a window of a position that this member remembers or has forgotten, in
// order. A window may be far too large to count through.
fn Member.broadcasts_after(self, position: [Int]) -> List<BroadcastId> {
  require position.size == @group.size and every count in position { count >= 0 }

  var ids = @instances.keys().filter(id => 0 <= id.sequence - position[id.sender] < @group.window)
  for sender, count in position {
    first_remembered = @delivered[sender] - @group.window
    if count >= first_remembered { continue }
    for offset in 0..min(first_remembered - count, @group.window) {
      ids.push(BroadcastId { sender, sequence: count + offset })
    }
  }

  ids.sort_by(id => (id.sender, id.sequence))
  ids
}

// What this member has sent about a broadcast that it remembers, in the order of the rounds.
fn Member.own_messages(self, id: BroadcastId) -> List<Message<T>> {
  var sent = List<Message<T>>()
  for round in [Round.propose, :echo, :ready] {
    if @statement(@me, id, round) is some(value) { sent.push(Message { id, round, value }) }
  }

  sent
}
