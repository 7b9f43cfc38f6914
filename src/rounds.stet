// The rules of a round: whose turn it is, and how it ends. Nothing here touches the system.
import ./versions { Version }

// A plugin's place in the round, counted in order of arrival.
pub type Seat = Size

pub data Member {
  name: Text,
  is_ready: Bool = false,     // It has finished waiting for others to arrive.
  last_turn: Size = 0,        // Turns count from 1.
  accepted: Version? = none,  // The text that its latest turn left unchanged.
}

pub type Outcome = published | superseded | failed(seat: Seat, reason: Text)

pub type Phase = between_turns | turn(Seat) | agreed | over(Outcome)

pub type Round {
  pub readonly saved: Version,
  pub readonly current: Version,
  pub readonly members: List<Member> = [],
  pub readonly phase: Phase = :between_turns,
  turn_count: Size = 0,
}
  // There's a result only when every plugin has left that very text unchanged.
  claim if @phase is :agreed | :over(:published) {
    every member in @members { member.accepted == @current }
  }
  // A round that has ended, as by a newer save, stays that way.
  claim every method {
    if (old @phase) is :over(_) { @phase == old @phase }
  }
  // Nobody leaves a round, and a plugin accepts a text only by leaving it unchanged in its own
  // turn.
  claim every method {
    @members.size >= old @members.size and every seat, member in @members {
      member.accepted is none
        or (seat < old @members.size and member.accepted == (old @members)[seat].accepted)
        or ((old @phase) is :turn(holder)
          and holder == seat
          and member.accepted == old @current
          and @current == old @current)
    }
  }

pub fn Round.new(saved: Version) -> Round { Round { saved, current: saved } }

pub fn Round.is_open(self) -> Bool { @phase is :between_turns | :turn(_) }

pub fn Round.join(edit self, name: Str) -> Seat {
  require @is_open()
  claim @members == old @members + [Member { name }] and result == old @members.size

  @members.push(Member { name })
  @members.size - 1
}

// Of the plugins that haven't accepted the text, the one that has waited longest goes next. Names
// break ties, so that the result doesn't depend on which wrapper happened to start first.
pub fn Round.next_seat(self) -> Seat? {
  claim (result is not none)
    == (@phase is :between_turns
      and @members.all(member => member.is_ready)
      and @members.any(member => member.accepted != @current))

  if @phase is not :between_turns or not @members.all(member => member.is_ready) { return none }
  var next: Seat? = none
  for seat, member in @members {
    if member.accepted == @current { continue }
    if next is some(best) and not member.goes_before(@members[best]) { continue }
    next = seat
  }

  next
}

fn Member.goes_before(self, other: Member) -> Bool {
  (@last_turn, @name[..]) < (other.last_turn, other.name[..])
}

pub fn Round.mark_ready(edit self, seat: Seat) { @members[seat].is_ready = true }

pub fn Round.start_turn(edit self, seat: Seat) {
  require @next_seat() == seat

  // A turn never starts during another.
  claim (old @phase) is :between_turns and @phase == :turn(seat)

  @turn_count += 1
  @members[seat].last_turn = @turn_count
  @phase = :turn(seat)
}

// Records the text that a plugin made of the current one.
pub fn Round.finish_turn(edit self, seat: Seat, text: Version) {
  require @phase == :turn(seat)
  claim @current == text

  // Changing the text isn't accepting it, since a plugin may want to change its own output.
  claim @members[seat].accepted == if text == old @current { some(text) } else { none }
  claim (@phase is :agreed) == @members.all(member => member.accepted == text)

  @members[seat].accepted = if text == @current { text } else { none }
  @current = text
  @phase = if @members.all(member => member.accepted == text) { :agreed } else { :between_turns }
}

pub fn Round.mark_published(edit self) {
  require @phase is :agreed

  @phase = :over(:published)
}

pub fn Round.supersede(edit self) {
  claim if (old @phase) is not :over(_) { @phase is :over(:superseded) }

  if @phase is not :over(_) { @phase = :over(:superseded) }
}

pub fn Round.give_up(edit self, seat: Seat, reason: Str) {
  claim if (old @phase) is not :over(_) { @phase is :over(:failed(_, _)) }

  if @phase is not :over(_) { @phase = :over(:failed(seat, reason)) }
}
