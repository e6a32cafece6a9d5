// No call can tell a copy from its original, and it's still a copy afterward. There's a law for
// each of a member's calls. If both calls fail, their own claims say that it's with the same
// failure.

part of proved

pub fn broadcast_on_copies(
  edit original: Member<Int>,
  edit restored: Member<Int>,
  value: Int,
) -> Bool {
  proved require restored.is_copy_of(original)
  claim result and restored.is_copy_of(original)

  spec id = BroadcastId { sender: original.me, sequence: original.next_sequence }
  expected = some(original.broadcast(value)) catch _ { none }
  output = some(restored.broadcast(value)) catch _ { none }
  if output is some(mine) and expected is some(theirs) {
    proof Step { before: old restored, output: mine, after: restored }.copies_end_alike(
      Step { before: old original, output: theirs, after: original },
      id.sender,
      Message { id, round: :propose, value },
    )
  }

  output == expected
}

pub fn receive_on_copies(
  edit original: Member<Int>,
  edit restored: Member<Int>,
  from: Int,
  message: Message<Int>,
) -> Bool {
  proved require restored.is_copy_of(original)
  claim result and restored.is_copy_of(original)

  proof restored.raising_keeps_records(original)
  expected = some(original.receive(from, message)) catch _ { none }
  output = some(restored.receive(from, message)) catch _ { none }
  if output is some(mine) and expected is some(theirs) and theirs.entry is not none {
    proof Step { before: old restored, output: mine, after: restored }.copies_end_alike(
      Step { before: old original, output: theirs, after: original },
      from,
      message,
    )
  }

  output == expected
}

pub fn answer_on_copies(
  original: Member<Int>,
  restored: Member<Int>,
  position: [Int],
  kept: Map<BroadcastId, Int>,
) -> Bool {
  proved require restored.is_copy_of(original)
  claim result

  expected = some(original.answer(position, id => kept.get(id))) catch _ { none }
  answer = some(restored.answer(position, id => kept.get(id))) catch _ { none }
  if answer is some(mine) and expected is some(theirs) {
    proof answers_are_equal(mine, theirs)
  }

  answer == expected
}

pub proof fn copies_give_one_snapshot(original: Member<Int>, restored: Member<Int>) {
  require restored.is_copy_of(original)
  claim identical(restored.snapshot(), original.snapshot())
}
