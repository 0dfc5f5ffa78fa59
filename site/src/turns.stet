// Lets one tab save at a time, and only once it has heard of every earlier save.
//
// A tab reads its own copy of the storage, which hears of other tabs' writes a moment late, and not
// at all while it's busy. So one lock for the whole log wouldn't do, since its next holder might
// still have the old log. Instead the turns are numbered, and each has its own lock. The number is
// stored after the log, so a tab that has heard the number has heard the log too. One that hasn't
// asks for a lock that's still held, and has to ask again.
import browser

const number_key = "help-log.turn"

// A used turn's lock is kept for far longer than the news takes to reach other tabs.
const kept_for = 10s

// Without a pause, a tab that's waiting would ask as fast as the browser could say no.
const ask_again_after = 20ms

// A browser has locks only for a site that's served securely.
pub var has_locks = navigator.supports("locks")

// A browser that blocks a site's storage refuses its locks too.
var is_refused = false

// The turn whose lock this tab has just been given, until the code that waited for it has run.
var held_turn: Int? = none

// How many requests for a lock the browser has answered, with a yes or a no.
var answer_count = 0

fn next_turn() -> Int { Storage.get(:local, number_key)?.to_int() else 0 }

// `write` can't wait, so the turn is soon over, and a failure or a panic can't hold up other tabs.
// If it fails, it mustn't have written anything, since the turn is then left for the next to ask.
pub fn take_turn<R: Owned, E>(write: fn() -> R fails E) -> R fails E {
  await wait_for_turn()
  answer = write()
  _ = Storage.set(:local, number_key, "{next_turn() + 1}")
  answer
}

fn wait_for_turn() {
  while @has_locks and not @is_refused and @held_turn != next_turn() {
    (turn, answered) = (next_turn(), @answer_count)
    ask_for(turn)
    await until @answer_count > answered

    // Another tab has that turn, and this one has yet to hear that it's over.
    if @held_turn != turn and next_turn() == turn { await sleep(ask_again_after) }
  }
}

action ask_for(turn: Int) {
  overlap if running

  options = LockOptions(if_available: true)
  _ = await navigator.locks.request("{number_key} {turn}", options, lock => {
    @answer_count += 1
    if lock is not none { await hold(turn) }
  }) catch _ {
    (@is_refused, @answer_count) = (true, @answer_count + 1)
  }
}

// The browser lets go of the lock when this returns.
fn hold(turn: Int) {
  @held_turn = turn

  // This gives way to the code that's waiting for the turn, which writes before this goes on.
  await sleep(0s)
  if @held_turn == turn { @held_turn = none }
  was_used = next_turn() != turn
  if was_used { await sleep(kept_for) }
}
