// Times runs that should take about as long as each other.
import bracha { BroadcastId, Entry, Group, Member, Message, Misbehavior, Output, Round }

// The margin is for a busy machine. Work that grows too fast takes far longer still.
fn check_time(what: Str, time: Duration, usual: Duration) {
  Console.print("{what} took {time}, against {usual}")
  if time > usual * 4 + 1s { panic("that's too slow") }
}

// Four honest members take turns to broadcast, and may answer each other after every 100.
fn time_turns(has_answers: Bool) -> Duration {
  start = Clock.monotonic()
  var members = List.filled_by(4, me => Member<Int>.new(Group.new(4, 1, window: 100_000), me))
  for turn in 0..400_000 {
    var pending: List<(Int, Output<Int>)> = [(turn % 4, members[turn % 4].broadcast(turn))]
    while pending.pop() is some((from, output)) {
      for sent in output.messages {
        for to in 0..4 { pending.push((to, members[to].receive(from, sent))) }
      }
    }

    if not has_answers or turn % 100 != 99 { continue }
    for member in members {
      for peer in members {
        if peer.me == member.me { continue }
        answer = member.answer(peer.delivered, _ => none)
        if not answer.messages.is_empty() { panic("nobody is behind") }
      }
    }
  }

  Clock.monotonic() - start
}

fn message(round: Round, sender: Int, sequence: Int) -> Message<Int> {
  Message { id: BroadcastId { sender, sequence }, round, value: 7 }
}

// It has delivered `count` of each peer's broadcasts, and has one under way at each end of the
// window. They were accepted last first, so all of them were once under way together.
fn after_deliveries(count: Size, window: Size) -> Member<Int> {
  var member = Member<Int>.new(Group.new(4, 1, window), 0)
  for sender in 1..4 {
    for sequence in reverse 0..count {
      for from in [1, 2] { _ = member.receive(from, message(:ready, sender, sequence)) }
    }

    for ahead in [0, window - 1] {
      _ = member.receive(sender, message(:propose, sender, count + ahead))
    }
  }

  member
}

type Restart = not_restarted | restarted | raised

fn Restart.apply(self, member: Member<Int>) -> Member<Int> {
  if self == :not_restarted { return member }
  group = if self == :raised { Group.new(4, 1, member.group.window * 2) } else { member.group }
  Member.restore(group, 0, member.snapshot(), []).member
}

fn time_answers(member: Member<Int>, first_window: Int, behind: Int) -> Duration {
  position = member.delivered.map(count => max(count - behind, 0))
  echoes = [0, first_window - 1].count(ahead => 0 <= ahead + behind < member.group.window)
  expected = 3 * (max(behind, 0) + echoes)
  start = Clock.monotonic()
  for _ in 0..20_000 {
    if member.answer(position, _ => none).messages.size != expected { panic("the answer is wrong") }
  }

  Clock.monotonic() - start
}

// An answer's time doesn't depend on the window, or on how many deliveries the peer already has.
fn check_answers() {
  young = after_deliveries(10, window: 10)
  for window in [100_000, 1 << 40] {
    aged = after_deliveries(100_000, Size(window))
    for restart in Restart.all {
      (small, large) = (restart.apply(young), restart.apply(aged))
      for behind in [-1, 0, 1, 10] {
        what = "Answering a peer {behind} behind ({restart.name}, window {window})"
        check_time(what, time_answers(large, window, behind), time_answers(small, 10, behind))
      }
    }
  }
}

data Times { receiving: Duration, replaying: Duration }

// In each of 8 broadcasts, member 1 tells each member a text of 64 KB that has its number at `at`.
fn time_equivocations(at: Size) -> Times {
  var member = Member<Text>.new(Group.new(1000, 333), 0)
  var entries = List<Entry<Text>>(), reports = List<Misbehavior<Text>>()
  (snapshot, before, after) = (member.snapshot(), "x".repeat(at), "x".repeat(65_532 - at))
  start = Clock.monotonic()
  for sequence in 0..8 {
    for from in 1..1000 {
      (round, told) = if from == 1 { (Round.propose, 0) } else { (Round.echo, from) }
      (id, value) = (BroadcastId { sender: 1, sequence }, "{before}{told.zero_pad(4)}{after}")
      output = member.receive(from, Message { id, round, value })
      entries.push(output.entry else panic("each message is new"))
      reports += output.misbehavior
    }
  }

  received = Clock.monotonic()
  restored = Member.restore(member.group, 0, snapshot, entries)
  replayed = Clock.monotonic()
  if entries.size != 7992 or member.delivered[1] != 0 { panic("the member has the wrong counts") }
  if reports.size != 8
      or reports.any(report => report.offense is not :equivocation(_))
      or restored.misbehavior != reports {
    panic("the reports are wrong")
  }

  Times { receiving: received - start, replaying: replayed - received }
}

fn check_equivocations() {
  (usual, alike) = (time_equivocations(at: 0), time_equivocations(at: 65_532))
  check_time("Receiving values that begin alike", alike.receiving, usual.receiving)
  check_time("Replaying them", alike.replaying, usual.replaying)
}

fn main() {
  check_equivocations()
  check_answers()
  check_time(
    "Taking turns with answers",
    time_turns(has_answers: true),
    time_turns(has_answers: false),
  )
}
