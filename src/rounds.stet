// The rules of a round: whose turn it is, and how it ends. Nothing here touches the system.
import bytes { Bytes }
import ./versions { Version }

// A plugin's place in the round, counted in order of arrival.
pub type Seat = Size

pub type ChangeLimit = Int where it >= 1, "has to be at least 1"

pub data Member {
  name: Text,
  max_changes: ChangeLimit,
  is_ready: Bool = false,     // It has finished waiting for others to arrive.
  last_turn: Size = 0,        // Turns count from 1.
  accepted: Version? = none,  // The text that its latest turn left unchanged.
  is_joined: Bool = false,    // It entered by `turns join`, so no hook is waiting for it.
}

// A turn that changed the text.
pub data Change { seat: Seat, before: Version, after: Version }

pub type Outcome =
  | published
  | superseded
  | quarrel(first_change: Size)  // The text that this change began with has come back.
  | unsettled(seat: Seat)        // This plugin went over its limit, and no text came back.
  | failed(seat: Seat, reason: Text)
  | trouble(message: Text)  // No plugin is at fault. It's kept for `finish` to tell.

pub type Phase = between_turns | turn(Seat) | agreed | over(Outcome)

pub type Round {
  pub readonly saved: Version,
  pub readonly current: Version,
  pub readonly members: List<Member> = [],
  pub readonly changes: List<Change> = [],
  pub readonly phase: Phase = :between_turns,
  turn_count: Size = 0,
  pub readonly is_released: Bool = false,  // `turns finish` has been called.
  pub readonly printed: List<u8> = [],  // By the joined plugin whose failed turn ended the round.
}
  // There's a result only when every plugin has left that very text unchanged.
  claim if @phase is :agreed | :over(:published) {
    every member in @members { member.accepted == @current }
  }
  // The changes lead from the saved text to the current one, and each really changed something.
  claim @current == (@changes.last()?.after else @saved)
  claim every at, change in @changes {
    change.before != change.after
      and change.before == if at == 0 { @saved } else { @changes[at - 1].after }
  }
  // There's a quarrel exactly when earlier contents have come back, and it starts where they were.
  claim every at, change in @changes {
    (change.before == @current) == (@phase is :over(:quarrel(first)) and first == at)
  }
  claim if @phase is :over(:quarrel(first)) { first < @changes.size }
  // No round goes on past a text that has come back.
  // allow(slow-guard): A round has a few changes for each plugin, and each took a process to make.
  claim every at, change in @changes {
    every earlier in 0..at { @changes[earlier].before != change.before }
  }
  // A change is put down to the plugin whose turn it was, and is never rewritten.
  claim every method {
    @changes == old @changes
      or ((old @phase) is :turn(seat)
        and @changes == old @changes + [Change { seat, before: old @current, after: @current }])
  }
  // A round that has ended, as by a newer save, stays that way.
  claim every method {
    if (old @phase) is :over(_) { @phase == old @phase }
  }
  // No turn starts while a `run` is gathering, or while a joined plugin is, unless `finish` or a
  // `run` has ended the hold.
  claim every method {
    if @phase is :turn(_) and @phase != old @phase {
      every member in @members {
        member.is_ready
          or (member.is_joined
            and (@is_released or any other in @members { not other.is_joined and other.is_ready }))
      }
    }
  }
  // A hold that `finish` or a `run` has ended stays ended, whoever enters later.
  claim every method {
    if old @is_released or any member in old @members { not member.is_joined and member.is_ready } {
      not @is_held()
    }
  }
  // Nobody leaves a round, and a plugin accepts a text only by leaving it unchanged in its own
  // turn.
  claim every method {
    @members.size >= old @members.size and every seat, member in @members {
      member.accepted is none
        or (seat < old @members.size and member.accepted == (old @members)[seat].accepted)
        or ((old @phase) is :turn(holder)
          and holder == seat
          and member.accepted == old @current
          and @current == old @current)
    }
  }

pub Round is Bytes

pub fn Round.new(saved: Version) -> Round { Round { saved, current: saved } }

pub fn Round.is_open(self) -> Bool { @phase is :between_turns | :turn(_) }

pub fn Round.enter(
  edit self,
  name: Str,
  max_changes: ChangeLimit,
  is_joined: Bool = false,
) -> Seat {
  require @is_open()
  claim @members == old @members + [Member { name, max_changes, is_joined }]
    and result == old @members.size

  @members.push(Member { name, max_changes, is_joined })
  @members.size - 1
}

pub fn Round.is_joined(self) -> Bool { @members.any(member => member.is_joined) }

// Whether the round is being kept for hooks that haven't run yet. It isn't once a `run` is ready,
// since they can't run until that has ended.
pub fn Round.is_held(self) -> Bool {
  @is_open()
    and not @is_released
    and not @members.any(member => not member.is_joined and member.is_ready)
    and @members.any(member => member.is_joined and not member.is_ready)
}

pub fn Round.release(edit self) { @is_released = true }

// Of the plugins that haven't accepted the text, the one that has waited longest goes next. Names
// break ties, so that the result doesn't depend on which wrapper happened to start first.
pub fn Round.next_seat(self) -> Seat? {
  claim (result is not none)
    == (@phase is :between_turns
      and not @is_held()
      and @members.all(member => member.is_joined or member.is_ready)
      and @members.any(member => member.accepted != @current))

  if @phase is not :between_turns or @is_held() { return none }
  if @members.any(member => not member.is_joined and not member.is_ready) { return none }
  var next: Seat? = none
  for seat, member in @members {
    if member.accepted == @current { continue }
    if next is some(best) and not member.goes_before(@members[best]) { continue }
    next = seat
  }

  next
}

fn Member.goes_before(self, other: Member) -> Bool {
  (@last_turn, @name[..]) < (other.last_turn, other.name[..])
}

pub fn Round.mark_ready(edit self, seat: Seat) { @members[seat].is_ready = true }

pub fn Round.start_turn(edit self, seat: Seat) {
  require @next_seat() == seat

  // A turn never starts during another.
  claim (old @phase) is :between_turns and @phase == :turn(seat)

  @turn_count += 1
  @members[seat].last_turn = @turn_count
  @phase = :turn(seat)
}

// Records the text that a plugin made of the current one.
pub fn Round.finish_turn(edit self, seat: Seat, text: Version) {
  require @phase == :turn(seat)
  claim @current == text

  // Changing the text isn't accepting it, since a plugin may want to change its own output.
  claim @members[seat].accepted == if text == old @current { some(text) } else { none }
  claim (@phase is :agreed) == @members.all(member => member.accepted == text)

  if text == @current {
    @members[seat].accepted = text
    @phase = if @members.all(member => member.accepted == text) { :agreed } else { :between_turns }
    return
  }

  @phase = if @changes.find_where(change => change.before == text) is some(first) {
    :over(:quarrel(first))
  } else if @changes.count(change => change.seat == seat) >= @members[seat].max_changes {
    :over(:unsettled(seat))
  } else {
    :between_turns
  }

  @members[seat].accepted = none
  @changes.push(Change { seat, before: @current, after: text })
  @current = text
}

// The changes that led from a text back to itself. There are none unless the round is a quarrel.
pub fn Round.cycle(self) -> [Change] {
  claim result.is_empty() == (@phase is not :over(:quarrel(_)))

  // They're all the changes since the text last was what it is now.
  claim every at, change in @changes {
    if change.before == @current { result == @changes[at..] }
  }

  if @phase is :over(:quarrel(first)) { @changes[first..] } else { [] }
}

// The quarreling plugins, in the order of their first change within the cycle.
pub fn Round.blamed(self) -> List<Seat> {
  // They're exactly those that have changed the text since it last was what it is now.
  claim every seat: Seat {
    result.has(seat) == any at, change in @changes {
      change.seat == seat and any first in 0..=at { @changes[first].before == @current }
    }
  }

  // Nobody is named twice.
  claim every at, seat in result { not result[..at].has(seat) }

  :over(:quarrel(start)) = @phase else return []
  var seats = List<Seat>()
  for next in start..@changes.size { seats.push_unique(@changes[next].seat) }

  seats
}

pub fn Round.mark_published(edit self) {
  require @phase is :agreed

  @phase = :over(:published)
}

pub fn Round.supersede(edit self) {
  claim if (old @phase) is not :over(_) { @phase is :over(:superseded) }

  if @phase is not :over(_) { @phase = :over(:superseded) }
}

pub fn Round.give_up(edit self, seat: Seat, reason: Str, printed: [u8] = []) {
  claim if (old @phase) is not :over(_) { @phase is :over(:failed(_, _)) and @printed == printed }

  if @phase is :over(_) { return }
  @phase = :over(:failed(seat, reason))
  @printed = printed
}

pub fn Round.break_off(edit self, message: Str) {
  claim if (old @phase) is not :over(_) { @phase is :over(:trouble(_)) }

  if @phase is not :over(_) { @phase = :over(:trouble(message)) }
}
