import unicode

// Describes a round in which the plugins, in turn, make each of the texts after the first.
fn report_of(names: [Str], texts: [Str]) -> Text? {
  var round = Round.new(Version.of(texts[0]))
  for name in names { round.mark_ready(round.enter(name, 2)) }
  for text in texts[1..] {
    seat = round.next_seat() else panic("it's nobody's turn")
    round.start_turn(seat)
    round.finish_turn(seat, Version.of(text))
  }

  describe("a.py", round, version => {
    text = texts.first_where(known => Version.of(known) == version) else panic("an unknown text")
    copy text.bytes
  })
}

test "a quarrel's report has only the plugins and the changes within the cycle" {
  texts: [Str] = ["if a:\n  b\n", "# c\nif a:\n  b\n", "# c\nif a:\n\tb\n", "# c\nif a:\n  b\n"]
  expect report_of(["header", "indent", "untab"], texts) == """
    a.py: indent and untab keep undoing each other. Your saved text is kept.

    indent changed:
    @@ -2,2 +2,2 @@
     if a:
    -  b
    +→b

    untab changed:
    @@ -2,2 +2,2 @@
     if a:
    -→b
    +  b
    """
}

fn headline(names: [Str], texts: [Str]) -> Text {
  report = report_of(names, texts) else panic("there's no report")
  copy report.cut('\n').0
}

expect headline(["a"], ["1", "2", "1"])
  == "a.py: a keeps undoing its own change. Your saved text is kept."

expect headline(["a", "b", "c"], ["", "2", "3", ""])
  == "a.py: a, b and c keep undoing each other. Your saved text is kept."

expect headline(["a"], ["1", "2", "3", "4"])
  == "a.py: the text hadn't settled when a used up its 2 changes. Your saved text is kept."

expect headline(["a", "b"], ["1", "1", "2", "2", "3", "3", "4"])
  == "a.py: the text hadn't settled when b used up its 2 changes. Your saved text is kept."

test "a report has every change of a cycle, and every plugin in it once, however long it is" {
  plugin_count = each(1..=5)
  turn_count = each(2..=2 * plugin_count)
  cycle_start = each(0..turn_count - 1)

  // Turn n changes the text from n to n + 1, and the last turn takes it back to `cycle_start`.
  names: List<Str> = ["a", "b", "c", "d", "e"]
  texts =
    List.filled_by(turn_count + 1, at => "{if at == turn_count { cycle_start } else { at }}\n")
  var blamed = List<Str>(), changes = ""
  for turn in cycle_start..turn_count {
    name = names[turn % plugin_count]
    blamed.push_unique(name)
    changes.add("\n\n{name} changed:\n@@ -1 +1 @@\n-{texts[turn]}+{texts[turn + 1].trim()}")
  }

  report =
    report_of(names[..plugin_count], texts.map(text => text[..])) else panic("there's no report")
  (first_line, some(rest)) =
    report.cut_text(" Your saved text is kept.") else panic("it's cut short")
  expect rest == changes
  expect first_line.replace(",", "").words().filter(word => names.has(word)) == blamed
}

test "a report has every place that a change touched, and shows a missing last newline" {
  texts: [Str] = ["1\n\n3\n4\n5\n6\n", "one\n\n3\n4\n5\n6", "1\n\n3\n4\n5\n6\n"]
  expect report_of(["a", "b"], texts)
    == [
      "a.py: a and b keep undoing each other. Your saved text is kept.\n",
      "a changed:\n@@ -1,2 +1,2 @@\n-1\n+one\n ",
      "@@ -5,2 +5,2 @@\n 5\n-6\n+6\n\\ No newline at end of file\n",
      "b changed:\n@@ -1,2 +1,2 @@\n-one\n+1\n ",
      "@@ -5,2 +5,2 @@\n 5\n-6\n\\ No newline at end of file\n+6",
    ].join("\n")
}

expect visible("a b  ") == "a b··" and visible("  ") == "··" and visible("") == ""
expect visible("\u{feff}é\u{1b}[2J\r") == "<U+FEFF>é<U+001B>[2J<CR>"
expect visible([0x61, 0xff]) == "a<ff>"
expect visible("a\u{200b}b\u{ad}c\u{202f}!") == "a<U+200B>b<U+00AD>c<U+202F>!"
expect visible("a b  \r") == "a b··<CR>"

test "no line can control the terminal" (line: List<u8>) {
  expect not visible(line).char_list().any(char => char.is_unsafe_to_print())
}

// The blank and invisible characters, from Unicode's own lists.
fn unseen_chars() -> List<Char> {
  var chars = List<Char>()
  for property in ["White_Space", "Default_Ignorable_Code_Point"] {
    bounds = unicode.property_ranges(property) else panic("Unicode has that property")
    for range in bounds.chunks(2) {
      for code in range[0]..=range[1] {
        chars.push(Char.of(u32(code)) else panic("it's no surrogate"))
      }
    }
  }

  chars
}

test "every blank or invisible character at the end of a line leaves a mark" {
  for char in unseen_chars() {
    for ending in ["", "\r"] {
      shown = visible("a{char}{ending}")
      expect not shown.contains("{char}") and shown != visible("a{ending}")
    }
  }
}

test "what can be seen is shown as it is" {
  line = "naïve e\u{301} Ωж 日本語 😀 ½ “x”"
  expect visible(line) == line
}
