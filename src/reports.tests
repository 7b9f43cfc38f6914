// Describes a round in which the plugins, in turn, make each of the texts after the first.
fn report_of(names: [Str], texts: [Str]) -> Text? {
  var round = Round.new(Version.of(texts[0]))
  for name in names { round.mark_ready(round.join(name, 2)) }
  for text in texts[1..] {
    seat = round.next_seat() else panic("it's nobody's turn")
    round.start_turn(seat)
    round.finish_turn(seat, Version.of(text))
  }

  describe("a.py", round, version => {
    text = texts.first_where(known => Version.of(known) == version) else panic("an unknown text")
    copy text.bytes
  })
}

test "a quarrel's report has only the plugins and the changes within the cycle" {
  texts: [Str] = ["if a:\n  b\n", "# c\nif a:\n  b\n", "# c\nif a:\n\tb\n", "# c\nif a:\n  b\n"]
  expect report_of(["header", "indent", "untab"], texts) == """
    a.py: indent and untab keep undoing each other. Your saved text is kept.

    indent changed:
    @@ -2,2 +2,2 @@
     if a:
    -  b
    +→b

    untab changed:
    @@ -2,2 +2,2 @@
     if a:
    -→b
    +  b
    """
}

fn headline(names: [Str], texts: [Str]) -> Text {
  report = report_of(names, texts) else panic("there's no report")
  copy report.cut('\n').0
}

expect headline(["a"], ["1", "2", "1"])
  == "a.py: a keeps undoing its own change. Your saved text is kept."

expect headline(["a", "b", "c"], ["", "2", "3", ""])
  == "a.py: a, b and c keep undoing each other. Your saved text is kept."

expect headline(["a"], ["1", "2", "3", "4"])
  == "a.py: the text hadn't settled when a used up its 2 changes. Your saved text is kept."

expect visible("a b  ") == "a b··" and visible("  ") == "··" and visible("") == ""
expect visible("\u{feff}é\u{1b}[2J\r") == "<U+FEFF>é<U+001B>[2J<CR>"
expect visible([0x61, 0xff]) == "a<ff>"

test "no line can control the terminal" (line: List<u8>) {
  expect not visible(line).char_list().any(char => char.is_unsafe_to_print())
}
