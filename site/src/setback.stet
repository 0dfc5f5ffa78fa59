// Why a change that someone asked for wasn't made, and what they're told.
import ./rules/book { Refusal }
import ./words

// Something that was begun with the log as it stood, and can be overtaken by a change to it.
pub type Attempt = form | move | file | restore | undo

// Only the first comes from the book's rules.
pub type Setback = refused(Refusal) | overtaken(Attempt) | not_saved

pub fn Setback.message(self) -> Str {
  match self {
    :refused(reason) => words.refusal(reason)
    :overtaken(:form) => "This has changed since you opened it. Cancel, and open it again."
    :overtaken(:move) =>
      "The log has changed since you looked, so nothing has moved. Look again at what would change."
    :overtaken(:file) => words.refusal(:out_of_date)
    :overtaken(:restore) =>
      "That backup wasn't restored, because another tab has just changed the log. Choose it again."
    :overtaken(:undo) => "The log has changed since, so that can't be undone."
    :not_saved => "This browser's storage is full or blocked, or another tab has changed the log."
  }
}
