// Times runs that should take about as long as each other.
import bracha { Group, Member, Output }

// The margin is for a busy machine. Work that grows too fast takes far longer still.
fn check_time(what: Str, time: Duration, usual: Duration) {
  Console.print("{what} took {time}, against {usual}")
  if time > usual * 4 + 1s { panic("that's too slow") }
}

// Four honest members take turns to broadcast, and may answer each other after every 100.
fn time_turns(has_answers: Bool) -> Duration {
  start = Clock.monotonic()
  var members = List.filled_by(4, me => Member<Int>.new(Group.new(4, 1, window: 100_000), me))
  for turn in 0..400_000 {
    var pending: List<(Int, Output<Int>)> = [(turn % 4, members[turn % 4].broadcast(turn))]
    while pending.pop() is some((from, output)) {
      for sent in output.messages {
        for to in 0..4 { pending.push((to, members[to].receive(from, sent))) }
      }
    }

    if not has_answers or turn % 100 != 99 { continue }
    for member in members {
      for peer in members {
        if peer.me == member.me { continue }
        answer = member.answer(peer.delivered, _ => none)
        if not answer.messages.is_empty() { panic("nobody is behind") }
      }
    }
  }

  Clock.monotonic() - start
}

fn main() {
  check_time(
    "Taking turns with answers",
    time_turns(has_answers: true),
    time_turns(has_answers: false),
  )
}
