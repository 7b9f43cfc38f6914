fn ready_round(names: [Str]) -> Round {
  var round = Round.new(Version.of("saved"))
  for name in names { round.mark_ready(round.join(name)) }
  round
}

// Has the next plugin make `text`, and returns its name.
fn Round.play(edit self, text: Str) -> Text {
  seat = @next_seat() else panic("it's nobody's turn")
  @start_turn(seat)
  @finish_turn(seat, Version.of(text))
  @members[seat].name
}

test "plugins go in order of name, until each has left the text alone" {
  var round = ready_round(["sort", "format"])
  expect round.play("formatted") == "format"
  expect round.play("sorted") == "sort"
  expect round.play("sorted") == "format"
  expect round.phase is :between_turns
  expect round.play("sorted") == "sort"
  expect round.phase is :agreed and round.current == Version.of("sorted")
}

test "a plugin that joins during the last turn has to accept the text too" {
  var round = ready_round(["format"])
  round.start_turn(0)
  late = round.join("header")
  round.finish_turn(0, round.current)
  expect round.phase is :between_turns and round.next_seat() is none
  round.mark_ready(late)
  expect round.play("saved") == "header"
  expect round.phase is :agreed
}

test "the first ending stands" {
  var round = ready_round(["format"])
  round.supersede()
  round.give_up(0, "was killed")
  expect round.phase is :over(:superseded) and round.next_seat() is none
}
