// Lets one tab save at a time, and only once it has heard of every earlier save.
//
// A tab reads its own copy of the storage, which hears of other tabs' writes a moment late, and not
// at all while it's busy. So one lock for the whole log wouldn't do, since its next holder might
// still have the old log. Instead the turns are numbered, and each has its own lock. The number is
// stored after the log, so a tab that has heard the number has heard the log too. One that hasn't
// asks for a lock that's still held, and has to ask again.
import browser

const number_key = "help-log.turn"

// A used turn's lock is kept for far longer than the news takes to reach other tabs.
const kept_for = 10s

// A browser has locks only for a site that's served securely.
pub var has_locks = navigator.supports("locks")

// A browser that blocks a site's storage refuses its locks too.
var is_refused = false

var granted: Int? = none
var answers = 0

fn next_turn() -> Int { Storage.get(:local, number_key)?.to_int() else 0 }

// The turn lasts until the caller next waits, so a refusal or a panic can't hold up other tabs.
pub fn wait_for_turn() {
  while @has_locks and not @is_refused and @granted != next_turn() {
    (turn, answered) = (next_turn(), @answers)
    ask_for(turn)
    await until @answers > answered
    if @granted != turn and next_turn() == turn { await sleep(20ms) }
  }
}

// This follows a turn's last write.
pub fn pass_on() { _ = Storage.set(:local, number_key, "{next_turn() + 1}") }

action ask_for(turn: Int) {
  overlap if running

  options = LockOptions(if_available: true)
  _ = await navigator.locks.request("{number_key} {turn}", options, lock => {
    @answers += 1
    if lock is not none { await hold(turn) }
  }) catch _ {
    (@is_refused, @answers) = (true, @answers + 1)
  }
}

fn hold(turn: Int) {
  @granted = turn
  await sleep(0s)
  if @granted == turn { @granted = none }
  if next_turn() != turn { await sleep(kept_for) }
}
