// Times runs that should take about as long as each other.
import bracha { BroadcastId, Entry, Group, Member, Message, Misbehavior, Output, Round }
import /tests/machine { entry_of }

// The margin is for a busy machine. Work that grows too fast takes far longer still.
fn check_time(what: Str, time: Duration, usual: Duration) {
  Console.print("{what} took {time}, against {usual}")
  if time > usual * 4 + 1s { panic("that's too slow") }
}

// Four honest members take turns to broadcast, and may answer each other after every 100.
fn time_turns(has_answers: Bool) -> Duration {
  start = Clock.monotonic()
  var members = List.filled_by(4, me => Member<Int>.new(Group.new(4, 1, window: 100_000), me))
  for turn in 0..400_000 {
    var pending: List<(Int, Output<Int>)> = [(turn % 4, members[turn % 4].broadcast(turn))]
    while pending.pop() is some((from, output)) {
      for sent in output.messages {
        for to in 0..4 { pending.push((to, members[to].receive(from, sent))) }
      }
    }

    if not has_answers or turn % 100 != 99 { continue }
    for member in members {
      for peer in members {
        if peer.me == member.me { continue }
        answer = member.answer(peer.delivered, _ => none)
        if not answer.messages.is_empty() { panic("nobody is behind") }
      }
    }
  }

  Clock.monotonic() - start
}

fn message(round: Round, sender: Int, sequence: Int) -> Message<Int> {
  Message { id: BroadcastId { sender, sequence }, round, value: 7 }
}

// It has delivered `count` of each peer's broadcasts, and has one under way at each end of the
// window. They were accepted last first, so all of them were once under way together.
fn after_deliveries(count: Size, window: Size) -> Member<Int> {
  var member = Member<Int>.new(Group.new(4, 1, window), 0)
  for sender in 1..4 {
    for sequence in reverse 0..count {
      for from in [1, 2] { _ = member.receive(from, message(:ready, sender, sequence)) }
    }

    for ahead in [0, window - 1] {
      _ = member.receive(sender, message(:propose, sender, count + ahead))
    }
  }

  member
}

type Restart = not_restarted | restarted | raised

fn Restart.apply(self, member: Member<Int>) -> Member<Int> {
  if self == :not_restarted { return member }
  group = if self == :raised { Group.new(4, 1, member.group.window * 2) } else { member.group }
  Member.restore(group, 0, member.snapshot(), []).member
}

fn time_answers(member: Member<Int>, first_window: Int, behind: Int) -> Duration {
  position = member.delivered.map(count => max(count - behind, 0))
  echoes = [0, first_window - 1].count(ahead => 0 <= ahead + behind < member.group.window)
  expected = 3 * (max(behind, 0) + echoes)
  start = Clock.monotonic()
  for _ in 0..20_000 {
    if member.answer(position, _ => none).messages.size != expected { panic("the answer is wrong") }
  }

  Clock.monotonic() - start
}

// An answer's time doesn't depend on the window, or on how many deliveries the peer already has.
fn check_answers() {
  young = after_deliveries(10, window: 10)
  for window in [100_000, 1 << 40] {
    aged = after_deliveries(100_000, Size(window))
    for restart in Restart.all {
      (small, large) = (restart.apply(young), restart.apply(aged))
      for behind in [-1, 0, 1, 10] {
        what = "Answering a peer {behind} behind ({restart.name}, window {window})"
        check_time(what, time_answers(large, window, behind), time_answers(small, 10, behind))
      }
    }
  }
}

// Member 1 tells each member a text that has that member's number in it. Member 0 hears each of the
// others vote for theirs in `round`, and gets its own proposal first or last.
data Lies {
  size: Size = 1000,
  broadcasts: Size = 1,
  padding: Size = 65_532,
  round: Round = :echo,
  is_proposal_last: Bool = false,
}

data Times { receiving: Duration, replaying: Duration, restoring: Duration }

// Each member's number goes at `at` in its text. With none, they all get the same text.
fn Lies.time(self, at: Size?) -> Times {
  var member = Member<Text>.new(Group.new(@size, (@size - 1) / 3), 0)
  var entries = List<Entry<Text>>(), reports = List<Misbehavior<Text>>()
  (before, after) = ("x".repeat(at else 0), "x".repeat(@padding - (at else 0)))
  snapshot = member.snapshot()

  start = Clock.monotonic()
  for sequence in 0..@broadcasts {
    for turn in 1..@size {
      from = if @is_proposal_last { @size - turn } else { turn }
      round = if from == 1 { Round.propose } else { @round }
      told = if from == 1 or at is none { 0 } else { from }
      (id, value) = (BroadcastId { sender: 1, sequence }, "{before}{told.zero_pad(4)}{after}")
      output = member.receive(from, Message { id, round, value })
      entries.push(entry_of(output))
      reports += output.misbehavior
    }
  }

  received = Clock.monotonic()
  restored = Member.restore(member.group, 0, snapshot, entries)
  replayed = Clock.monotonic()
  _ = Member.restore(member.group, 0, member.snapshot(), [])
  end = Clock.monotonic()

  expected = if at is none { 0 } else { @broadcasts }
  if member.delivered[1] != 0 { panic("nothing has a quorum of readies") }
  if reports.size != expected
      or reports.any(report => report.offense is not :equivocation(_))
      or restored.misbehavior != reports {
    panic("the reports are wrong")
  }

  Times { receiving: received - start, replaying: replayed - received, restoring: end - replayed }
}

fn Times.check(self, what: Str, usual: Times) {
  check_time("Receiving {what}", @receiving, usual.receiving)
  check_time("Replaying {what}", @replaying, usual.replaying)
  check_time("Restoring {what}", @restoring, usual.restoring)
}

// A vote's time doesn't depend on where the values differ, or on how many of them there are.
fn check_equivocations() {
  for lies in [
    Lies { broadcasts: 8 },
    Lies { is_proposal_last: true },
    Lies { round: :ready },
    Lies { round: :ready, is_proposal_last: true },
  ] {
    usual = lies.time(at: 0)
    for at in [lies.padding / 2, lies.padding] { lies.time(at).check("{lies} at {at}", usual) }
  }

  crowd = Lies { size: 200_000, padding: 0 }
  crowd.time(at: 0).check("{crowd}", usual: crowd.time(at: none))
}

fn main() {
  check_equivocations()
  check_answers()
  check_time(
    "Taking turns with answers",
    time_turns(has_answers: true),
    time_turns(has_answers: false),
  )
}
