// What a wrapper tells its user when the round is over.
import diff
import unicode
import ./rounds { Outcome, Round }
import ./versions { Version }

const context_lines = 1

// 2 is for a wrapper's own trouble, such as a wrong option or a full disk.
pub table exit_code(outcome: Outcome) -> u8 {
  :published    => 0
  :quarrel(_)   => 1
  :trouble(_)   => 2
  :superseded   => 3
  :failed(_, _) => 4
  :unsettled(_) => 5
}

// Returns none if all went well. `text_of` looks up a text that the round has seen.
pub fn describe<E>(file: Str, round: Round, text_of: fn(Version) -> List<u8> fails E) -> Text? {
  :over(outcome) = round.phase else panic("only a round that's over is reported")
  kept = "Your saved text is kept."
  match outcome {
    :published => none
    :trouble(message) => copy message
    :superseded => "{file}: a newer save canceled this round."
    :failed(seat, reason) => "{file}: {round.members[seat].name} {reason}. {kept}"
    :unsettled(seat) => {
      member = round.members[seat]
      changes = member.max_changes.with_noun("change", "changes")
      "{file}: the text hadn't settled when {member.name} used up its {changes}. {kept}"
    }
    :quarrel(_) => "{file}: {accusation(round)}. {kept}{disputed_lines(round, text_of)}"
  }
}

fn accusation(round: Round) -> Text {
  var names = round.blamed().map(seat => copy round.members[seat].name)
  last = names.pop() else panic("a cycle has a change in it")
  if names.is_empty() { return "{last} keeps undoing its own change" }
  "{names.join(", ")} and {last} keep undoing each other"
}

// The cycle ends where it began, so every line that's changed in it is in dispute.
fn disputed_lines<E>(round: Round, text_of: fn(Version) -> List<u8> fails E) -> Text {
  var shown = ""
  for change in round.cycle() {
    shown.add("\n\n{round.members[change.seat].name} changed:")
    hunks = diff.unified(text_of(change.before), text_of(change.after), context_lines)
    for line in hunks.split('\n') {
      if not line.is_empty() { shown.add("\n{Char(line[0])}{visible(line[1..])}") }
    }
  }

  shown
}

// Most quarrels are over what a terminal wouldn't show: tabs, line endings, trailing spaces and
// byte-order marks.
fn visible(line: [u8]) -> Text {
  last_seen = line.find_last_where(byte => byte is not ' ' | '\r') else -1
  var shown = "", at = 0
  while at < line.size {
    if line.decode_char(at) is some((char, size)) {
      add_visible(edit shown, char, is_trailing: at > last_seen)
      at += size
    } else {
      shown.add("<{line[at].hex(2)}>")
      at += 1
    }
  }

  shown
}

fn add_visible(edit shown: Text, char: Char, is_trailing: Bool) {
  match char {
    ' ' if is_trailing => shown.add("·")
    '\t' => shown.add("→")
    '\r' => shown.add("<CR>")
    _ if not unicode.is_printable(char) or unicode.is_default_ignorable(char) =>
      shown.add("<U+{Int(char).hex(4).upper_ascii()}>")
    else => shown.push_char(char)
  }
}
