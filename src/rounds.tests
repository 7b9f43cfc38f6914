fn ready_round(names: [Str]) -> Round {
  var round = Round.new(Version.of("saved"))
  for name in names { round.mark_ready(round.enter(name, 5)) }
  round
}

// Has the next plugin make `text`, and returns its name.
fn Round.play(edit self, text: Str) -> Text {
  seat = @next_seat() else panic("it's nobody's turn")
  @start_turn(seat)
  @finish_turn(seat, Version.of(text))
  @members[seat].name
}

test "plugins go in order of name, until each has left the text alone" {
  var round = ready_round(["sort", "format"])
  expect round.play("formatted") == "format"
  expect round.play("sorted") == "sort"
  expect round.play("sorted") == "format"
  expect round.phase is :between_turns
  expect round.play("sorted") == "sort"
  expect round.phase is :agreed and round.current == Version.of("sorted")
}

test "a plugin that enters during the last turn has to accept the text too" {
  var round = ready_round(["format"])
  round.start_turn(0)
  late = round.enter("header", 5)
  round.finish_turn(0, round.current)
  expect round.phase is :between_turns and round.next_seat() is none
  round.mark_ready(late)
  expect round.play("saved") == "header"
  expect round.phase is :agreed
}

test "a joined plugin that arrives during a turn lets it end, and holds the next" {
  var round = Round.new(Version.of("saved"))
  round.mark_ready(round.enter("format", 5, is_joined: true))
  round.start_turn(0)
  late = round.enter("header", 5, is_joined: true)
  round.finish_turn(0, round.current)
  expect round.is_held() and round.next_seat() is none
  round.mark_ready(late)
  expect round.play("saved") == "header" and round.phase is :agreed
}

test "after any six arrivals, gatherings and finishes, a turn may start just when the rules say" {
  var round = Round.new(Version.of("saved"))
  var holding = List<Seat>(), gathering = List<Seat>(), has_hold_ended = false
  for _ in 0..6 {
    match each("join", "run", "finish", "a join's time passes", "a run's time passes") {
      "join" => {
        seat = round.enter("joined", 5, is_joined: true)
        if not has_hold_ended { holding.push(seat) }
      }
      "run" => gathering.push(round.enter("run", 5))
      "finish" => {
        round.release()
        has_hold_ended = true
      }
      "a join's time passes" => round.mark_ready(holding.pop() else return)
      else => {
        round.mark_ready(gathering.pop() else return)
        has_hold_ended = true
      }
    }

    if has_hold_ended { holding.clear() }
    expect round.is_held() == not holding.is_empty()
    expect (round.next_seat() is none)
      == (round.members.is_empty() or not holding.is_empty() or not gathering.is_empty())
  }
}

test "the first ending stands" {
  var round = ready_round(["format"])
  round.supersede()
  round.give_up(0, "was killed")
  expect round.phase is :over(:superseded) and round.next_seat() is none
}

test "a plugin that changed the text before the cycle isn't blamed, nor is one that only watched" {
  var round = ready_round(["header", "lint", "spaces", "tabs"])
  for text in ["headed", "headed", "spaced", "headed"] { _ = round.play(text) }
  expect round.phase is :over(:quarrel(1)) and round.blamed() == [2, 3]
}

test "a plugin can quarrel with itself" {
  var round = ready_round(["flip"])
  for text in ["flipped", "saved"] { _ = round.play(text) }
  expect round.phase is :over(:quarrel(0)) and round.blamed() == [0]
}

test "a text that keeps changing ends the round at the limit, and nobody is blamed" {
  var round = ready_round(["counter"])
  for count in 1..=5 { _ = round.play("build {count}") }
  expect round.is_open()
  _ = round.play("build 6")
  expect round.phase is :over(:unsettled(0)) and round.blamed().is_empty()
}

// In the model there are three texts, and a plugin is a table of what it makes of each.
type Ending = settled(Int) | blames(List<Int>)

fn table_of(number: Int) -> List<Int> { [number % 3, number / 3 % 3, number / 9] }

fn model(plugins: [List<Int>]) -> Ending {
  var text = 0, seen: List<Int> = [0], authors = List<Int>()
  loop {
    if plugins.all(plugin => plugin[text] == text) { return :settled(text) }
    for author, plugin in plugins {
      if plugin[text] == text { continue }
      text = plugin[text]
      authors.push(author)
      if seen.find(text) is some(at) { return :blames(Set.of(authors[at..]).keys()) }
      seen.push(text)
    }
  }
}

test "any three plugins over three texts end as the model says" {
  texts = List.filled_by(3, number => Version.of("{number}"))
  for number in 0..27 * 27 * 27 {
    plugins = [table_of(number % 27), table_of(number / 27 % 27), table_of(number / 729)]
    var round = Round.new(texts[0])
    for name in ["a", "b", "c"] { round.mark_ready(round.enter(name, 5)) }
    while round.next_seat() is some(seat) {
      given = texts.find(round.current) else panic("there are only three texts")
      round.start_turn(seat)
      round.finish_turn(seat, texts[plugins[seat][given]])
    }

    match model(plugins) {
      :settled(text) => expect round.phase is :agreed and round.current == texts[text]
      :blames(seats) => expect round.blamed().map(seat => Int(seat)) == seats
    }
  }
}
