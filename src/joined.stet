// Rounds that a plugin has entered by `turns join`. No hook waits for its wrapper, so all that the
// user should learn is stored in the round. `turns finish` follows the round to its end, with no
// seat in it, and tells that.
part of wrappers

// How long `finish` waits for the wrappers of a round that's over. They may have a plugin to stop.
const leaving_time = 2s

// The wrapper of `turns join`. It calls `on_entry` once the plugin is in the round, holds the round
// for later hooks, and takes its turns.
pub fn take_part_joined(document: Document, store: Store, entrant: Entrant, on_entry: fn()) {
  require entrant.is_joined

  with_seat(document, store, entrant, wrapper => {
    on_entry()
    {
      var watcher = wrapper.folder.watch()
      wrapper.hold(edit watcher, entrant.gather)
      _ = wrapper.play(edit watcher, entrant.plugin, :kept)
    } catch e {
      wrapper.explain_leaving("{e}")
      fail e
    }
  })
}

// Waits for `time`, or until the round is no longer held.
fn Wrapper.hold(self, edit watcher: Watcher, time: Duration) {
  started = Clock.monotonic()
  while @catch_up().is_held() {
    left = time - (Clock.monotonic() - started)
    if left <= 0s { return }
    tasks.limit_waits(left, () => watcher.wait())
  }
}

// Nobody hears a joined wrapper, so its trouble goes in the round. If even that fails, the others
// still see that it has left.
fn Wrapper.explain_leaving(self, trouble: Str) {
  _ = @update((edit open) => open.give_up(@seat, "{left_early} ({trouble})")) catch _ {}
}

// Ends the hold of the last joined round, waits until it's over, and passes its ending to `tell`.
// Returns none if there's nothing to tell.
pub fn finish(document: Document, store: Store, tell: fn(Ending) -> u8) -> u8? {
  // There's nothing to tell only if no round was found to be untold.
  claim if succeeds { (result is none) == last Store.untold(store) returned none }

  (folder, listening) = try store.exclusively(() => {
    untold = try store.untold()
    listener = untold.listen()
    some((untold, listener))
  })

  ending = await_ending(document, store, folder) catch io.Error(cause) {
    // A damaged round will never read better, so that's its ending.
    if not means_damaged(cause) { fail cause }
    Ending { outcome: :trouble("{cause}"), report: "{cause}" }
  }

  exit_code = tell(ending)

  // The ending has been told, so its exit code stands even if it can't be used up.
  use_up(store, folder) catch e { Log.line("turns: the round's files weren't removed: {e}") }

  _ = take listening
  tidy_up(document, store)
  exit_code
}

pub fn drop_ending(document: Document, store: Store) {
  store.exclusively(() => {
    if store.untold() is some(folder) { folder.mark_told() }
  })

  tidy_up(document, store)
}

fn use_up(store: Store, folder: RoundFolder) { store.exclusively(() => folder.mark_told()) }

fn await_ending(document: Document, store: Store, folder: RoundFolder) -> Ending {
  claim if succeeds {
    last update(_, _, folder, _) returned round
      and round.phase == :over(result.outcome)
      and round.printed == result.printed
  }

  // A round that reached no agreed text is never told as a success.
  claim if succeeds and reports.exit_code(result.outcome) == 0 {
    last update(_, _, folder, _) returned round
      and every member in round.members { member.accepted == round.current }
  }

  var watcher = folder.watch()
  loop {
    round = update(document, store, folder, (edit open) => open.release())
    if round.phase is :over(_) {
      ended = Clock.monotonic()
      while folder.is_attended() and Clock.monotonic() - ended < leaving_time {
        if tasks.is_canceled() { fail Interrupted {} }
        watcher.wait()
      }

      return ending_of(document, folder, round)
    }

    watcher.wait()
  }
}

// The functions below need the store's lock.

// Records the ending of a joined round whose wrappers were killed, before the file changes and
// hides it. No round or save depends on this, and `finish` tries again.
fn settle_untold(document: Document, store: Store) {
  claim succeeds

  {
    if store.untold() is some(folder) { _ = catch_up(document, folder) }
  } catch _ {}
}

// Only a joined round is looked at again once all its wrappers have gone.
fn is_deserted(folder: RoundFolder, round: Round) -> Bool {
  round.is_joined() and not folder.is_attended()
}

// A `run` reports its own trouble, but `finish` only knows what's stored. So in a joined round,
// trouble with publishing becomes the ending.
fn conclude_or_break_off(document: Document, folder: RoundFolder, edit state: State) {
  proved require state.round.phase is :agreed

  conclude(document, folder, edit state) catch e {
    if not state.round.is_joined() { fail e }
    state.round.break_off("{e}")
  }
}
