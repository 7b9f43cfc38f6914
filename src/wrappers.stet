// One wrapper's way through a round: enter it, take each turn that comes, and report the end.
// What `turns join` and `turns finish` add to that is in joined.stet.
part joined

import io
import tasks
import ./copies { PrivateCopy }
import ./documents { Document, SetAside }
import ./plugins { Output, Plugin, TurnResult }
import ./reports
import ./rounds { ChangeLimit, Outcome, Round, Seat }
import ./store { RoundFolder, State, Store, Watcher, means_damaged }
import ./versions { Version }

const left_early = "left before the round was over"

// What a wrapper brings to a round. `gather` is how long it waits for others before any more turns.
pub data Entrant {
  name: Text,
  plugin: Plugin,
  gather: Duration,
  max_changes: ChangeLimit,
  is_joined: Bool = false,
}

pub data Ending { outcome: Outcome, report: Text?, printed: List<u8> = [] }

// The others see that this wrapper has left when `presence` is dropped, or its process dies.
type Wrapper {
  document: Document,
  store: Store,
  folder: RoundFolder,
  seat: Seat,
  presence: io.Lock,
}

// The wrapper of `turns run`. It waits for other plugins, takes its turns, and learns the ending.
pub fn take_part(document: Document, store: Store, entrant: Entrant) -> Ending {
  require not entrant.is_joined

  with_seat(document, store, entrant, wrapper => {
    var watcher = wrapper.folder.watch()
    _ = wrapper.while_open(edit watcher, () => tasks.sleep(entrant.gather))
    round = wrapper.play(edit watcher, entrant.plugin, :shown)
    ending_of(document, wrapper.folder, round)
  })
}

// Enters the round and calls `work`. However that ends, the wrapper leaves and then tidies up.
fn with_seat<T: Owned, E>(
  document: Document,
  store: Store,
  entrant: Entrant,
  work: fn(Wrapper) -> T fails E,
) -> T {
  done = {
    if entrant.plugin.needs_copy() { copies.check_and_sweep(document) }
    wrapper = enter(document, store, entrant)
    work(wrapper)
  } catch e {
    tidy_up(document, store)
    fail e
  }

  tidy_up(document, store)
  done
}

fn ending_of(document: Document, folder: RoundFolder, round: Round) -> Ending {
  :over(outcome) = round.phase else panic("only a round that's over has an ending")
  report = reports.describe(document.file_name(), round, version => folder.text(version))
  Ending { outcome, report, printed: round.printed }
}

// Saves the author's newer text, and cancels the round for the older one. A round publishes under
// the same lock, so it has either done so already or never will.
pub fn save_newer(document: Document, store: Store, text: [u8]) {
  claim if succeeds { Document.write(document, text) returned _ }

  // No round that still has a wrapper is left to go on.
  claim if succeeds {
    Store.attended(store) returned _
      and after Store.attended(_) returned folders {
        every folder in folders { cancel(folder) returned _ }
      }
  }

  store.exclusively(() => {
    settle_untold(document, store)
    document.write(text)
    for folder in store.attended() { cancel(folder) }
  })

  tidy_up(document, store)
}

// The last wrapper or `finish` to leave removes the round, and any copy that a killed wrapper left.
// If that fails, the next to leave tries again.
fn tidy_up(document: Document, store: Store) {
  claim succeeds

  as_cleanup(() => copies.find_and_sweep(document)) catch e {
    Log.line("turns: a plugin's files weren't removed: {e}")
  }

  as_cleanup(() => store.exclusively(() => {
    for folder in store.abandoned() {
      tidy_round(document, folder) catch e {
        Log.line("turns: a round's files weren't removed: {e}")
      }
    }
  })) catch e {
    Log.line("turns: the round's files weren't removed: {e}")
  }
}

// Enters the open round for the file's latest save, or opens one.
fn enter(document: Document, store: Store, entrant: Entrant) -> Wrapper {
  // The round is for the very save that the file held, by its text as well as its stamp.
  claim if succeeds {
    last RoundFolder.save(result.folder, stored) returned _
      and last Document.read(document) returned (held, _)
      and stored.save == held
  }

  // The plugin is in the round as it was stored, and a joined one has made that the untold round.
  claim if succeeds {
    last RoundFolder.save(result.folder, stored) returned _
      and stored.round.is_open()
      and stored.round.members.get(result.seat) is some(member)
      and member.name == entrant.name
      and member.is_joined == entrant.is_joined
      and not member.is_ready
  }

  claim if succeeds and entrant.is_joined { Store.mark_untold(store, result.folder) returned _ }
  claim if not entrant.is_joined { Store.mark_untold never called }

  store.exclusively(() => {
    settle_untold(document, store)
    folders = store.attended()
    for folder in folders { _ = catch_up(document, folder) }

    (save, text) = document.read()
    var found: (RoundFolder, State)? = none
    for folder in folders {
      invariant if found is some((_, open)) { open.save == save }

      state = folder.load()
      if state.save != save {
        cancel(folder)
      } else if state.round.is_open() {
        found = (folder, state)
      }
    }

    var (folder, state) =
      found else (store.new_folder(), State { save, round: Round.new(save.version) })
    _ = folder.add_text(text)
    seat = state.round.enter(entrant.name, entrant.max_changes, entrant.is_joined)
    presence = folder.occupy(seat)
    folder.save(state)
    if entrant.is_joined { store.mark_untold(folder) }
    Wrapper { document, store, folder, seat, presence }
  })
}

// Takes each turn that comes, and returns the round once it's over.
fn Wrapper.play(self, edit watcher: Watcher, plugin: Plugin, output: Output) -> Round {
  // A plugin runs only when the round has given it the turn, and on the round's current text.
  claim before Wrapper.take_turn(_, _, _, _, given) {
    last Wrapper.update returned round and round.phase == :turn(@seat) and given == round.current
  }

  loop {
    round = @update((edit open) => {
      open.mark_ready(@seat)
      if open.next_seat() == @seat { open.start_turn(@seat) }
    })

    match round.phase {
      :over(_) => return round
      :turn(seat) if seat == @seat => @take_turn(edit watcher, plugin, output, round.current)
      else => watcher.wait()
    }
  }
}

fn Wrapper.take_turn(self, edit watcher: Watcher, plugin: Plugin, output: Output, given: Version) {
  // The plugin gets the text that it's being asked about, in its own copy.
  claim before Plugin.run(_, text, private_copy, _) {
    Version.of(text) == given and private_copy == @private_copy()
  }

  // What's recorded for it is what it made. So it accepts a text only by handing it back unchanged.
  claim before Round.finish_turn(_, seat, version) {
    seat == @seat
      and any Plugin.run(_, _, _, _) returned turn {
        turn is :made(text) and version == Version.of(text)
      }
  }

  text = @folder.text(given)
  var printed = List<u8>()
  turn = @while_open(edit watcher, () => {
    output.during(edit printed, pipe => plugin.run(text, @private_copy(), pipe))
  }) catch io.Error { reason: :canceled, .. } {
    TurnResult.failed("was interrupted")
  }

  match turn {
    :made(edited) => {
      version = @folder.add_text(edited)
      _ = @update((edit open) => open.finish_turn(@seat, version))
    }
    :failed(reason) => _ = @update((edit open) => open.give_up(@seat, reason, printed))
  }
}

fn Wrapper.private_copy(self) -> PrivateCopy {
  PrivateCopy { document: @document, id: "{@folder.id}-{@seat}" }
}

// Runs `work`, and cancels it if the round ends first.
fn Wrapper.while_open<T: Owned, E>(self, edit watcher: Watcher, work: fn() -> T fails E) -> T {
  tasks.cancel_when_with(edit watcher, work, (edit watching) => {
    // Without the watch the work merely runs to its end, and the update after it sees what
    // happened.
    @wait_for_end(edit watching) catch _ { _ = tasks.sleep(forever) }
  })
}

fn Wrapper.wait_for_end(self, edit watcher: Watcher) {
  while @catch_up().is_open() { watcher.wait() }
}

fn Wrapper.catch_up(self) -> Round { @update(no_step) }

fn Wrapper.update(self, step: fn(edit Round)) -> Round { update(@document, @store, @folder, step) }

fn update(document: Document, store: Store, folder: RoundFolder, step: fn(edit Round)) -> Round {
  if tasks.is_canceled() { fail Interrupted {} }
  store.exclusively(() => advance(document, folder, step))
}

pub data Interrupted {}

pub Interrupted is Shown {
  fn text(self) -> LogLine { "interrupted" }
}

// The functions below need the store's lock.

// Brings the round up to date with the file and with who is still there.
fn catch_up(document: Document, folder: RoundFolder) -> Round { advance(document, folder, no_step) }

fn no_step(edit _round: Round) {}

// Ends the round if it has to end, and otherwise takes `step`. Returns the round as it then stands.
fn advance(document: Document, folder: RoundFolder, step: fn(edit Round)) -> Round {
  // A round that was stored as over, as by a newer save, publishes nothing.
  claim before Document.publish(_, replaced, _, _) {
    last RoundFolder.load(folder) returned stored
      and stored.round.phase is not :over(_)
      and replaced == stored.save
  }

  loaded = folder.load()
  var state = copy loaded
  if state.round.is_open() { notice_ending(document, folder, edit state) }
  if state.round.is_open() { step(edit state.round) }
  if state != loaded { folder.save(state) }

  // The agreement was stored first, so that if this wrapper dies now, the next one finishes the
  // job.
  if state.round.phase is :agreed {
    conclude_or_break_off(document, folder, edit state)
    folder.save(state)
  }

  state.round
}

fn notice_ending(document: Document, folder: RoundFolder, edit state: State) {
  // A wrapper that had lived to see a newer save would have recorded it.
  if document.stamp() != state.save.stamp and not is_deserted(folder, state.round) {
    state.round.supersede()
  }

  for seat in 0..state.round.members.size {
    if not folder.is_occupied(seat) { state.round.give_up(seat, left_early) }
  }
}

fn conclude(document: Document, folder: RoundFolder, edit state: State) {
  proved require state.round.phase is :agreed

  // What's written is a text that every plugin accepted, and it's meant for this round's own save.
  claim before Document.publish(_, replaced, text, _) {
    replaced == old state.save
      and every member in old state.round.members { member.accepted == Version.of(text) }
  }

  // Success is only recorded once the file has held that text, and has been synced.
  claim before Round.mark_published(_) {
    Document.publish returned true
      or (Document.sync returned _
        and last Document.latest_save returned some(held)
        and held.version == old state.round.current)
  }

  document.clear_unfinished_draft(folder.id)
  document.clear_draft(folder.id, state.save, state.round.current)

  // It's there already if no plugin changed anything, or if a wrapper died just after publishing.
  if document.latest_save()?.version == state.round.current {
    document.sync()
    state.round.mark_published()
  } else if is_deserted(folder, state.round) {
    state.round.give_up(0, left_early)  // It may have been long ago, so it's too late to publish.
  } else if document.publish(state.save, folder.text(state.round.current), folder.id) {
    state.round.mark_published()
  } else {
    state.round.supersede()
  }
}

fn cancel(folder: RoundFolder) {
  claim if succeeds {
    last RoundFolder.save(folder, stored) returned _ and stored.round.phase is :over(_)
  }

  var state = folder.load()
  state.round.supersede()
  folder.save(state)
}

// Settles a round that its wrappers have all left, and then removes it unless a `finish` needs it.
fn tidy_round(document: Document, folder: RoundFolder) {
  claim before RoundFolder.remove(removed) { last RoundFolder.is_awaited(removed) returned false }

  is_awaited = folder.is_awaited()
  settle_abandoned(document, folder, records_ending: is_awaited)
  if not is_awaited { folder.remove() }
}

// Clears the round's drafts, while its folder still says what they're called and what they may
// hold. A draft tells how the round ended, so any ending is recorded before that goes.
fn settle_abandoned(document: Document, folder: RoundFolder, records_ending: Bool) {
  document.clear_unfinished_draft(folder.id)
  {
    if records_ending { _ = catch_up(document, folder) }
    state = folder.load()
    document.clear_draft(folder.id, state.save, state.round.current)
  } catch e {
    match e {
      SetAside(kept) => Log.line("turns: {kept}")
      // A damaged round's draft stays.
      io.Error(cause) => if not means_damaged(cause) { fail cause }
      documents.Refusal(cause) => fail cause
    }
  }
}
