// All that's kept in the browser, and the changes that put one book in the place of another.
import json { Json }
import time { Date }
import ./book { Book, Refusal, keeps_what_was_sent }
import ./help { NicknameId }
import ./sharing { only_shares, share_out }

// A backup holds the same.
pub data Saved is Json {
  book: Book,
  is_example: Bool = false,
  backed_up_on: Date? = none,
  // Households that look alike, but that have been said to be different.
  told_apart: List<(NicknameId, NicknameId)> = [],
}

// Whether `now` still has all that a real funder has been sent. Nor may that have become part of
// the example, which can be thrown away.
pub fn keeps_real_reports(was: Saved, now: Saved) -> Bool {
  claim result
    == (not has_real_reports(was) or not now.is_example and keeps_what_was_sent(was.book, now.book))

  if was.is_example { return true }
  keeps_what_was_sent(was.book, now.book)
    and (not now.is_example or was.book.grants.all((_, grant) => grant.reports.is_empty()))
}

spec fn has_real_reports(saved: Saved) -> Bool {
  not saved.is_example and any _, grant in saved.book.grants { grant.reports.size > 0 }
}

// Whether `now` has a sent report that `was` lacks, other than those that the example comes with.
pub fn gains_a_report(was: Saved, now: Saved) -> Bool {
  // Otherwise, a reload that brings `was` back loses no real report.
  claim if not result and not was.is_example { keeps_real_reports(now, was) }

  opens_example = now.is_example and not was.is_example
  not opens_example and not keeps_what_was_sent(now.book, was.book)
}

// Makes any change at all, and takes it back if it fails or would lose a sent report.
pub fn Saved.change_safely<R>(edit self, make_change: fn(edit Saved) -> R fails Refusal) -> R {
  claim keeps_real_reports(old self, self)
  claim if fails { identical(self, old self) }

  var changed = copy self
  answer = make_change(edit changed)
  if not keeps_real_reports(self, changed) { fail Refusal.already_reported }
  self = changed
  answer
}

// The example never takes the place of a real log, even one that another tab has just begun.
pub fn Saved.open_example(edit self, example: Book) {
  claim if old (@book.grants.size + @book.entries.size > 0) {
    identical(self, old self)
  } else {
    @is_example and identical(@book, example)
  }

  if @book.is_empty() { self = Saved { book: example, is_example: true } }
}

// Another tab may have put a real log in the example's place.
pub fn Saved.close_example(edit self) {
  claim if old @is_example {
    not @is_example and @book.is_empty()
  } else {
    identical(self, old self)
  }

  if @is_example { self = Saved { book: Book() } }
}

// This is refused only if the backup lacks a report that has really been sent.
pub fn Saved.restore(edit self, backup: Saved, today: Date) {
  claim succeeds == keeps_real_reports(old self, backup)
  claim keeps_real_reports(old self, self)
  claim if fails {
    identical(self, old self)
  } else {
    only_shares(backup.book, @book) and identical(self, Saved { ..backup, book: @book })
  }

  if not keeps_real_reports(self, backup) { fail Refusal.already_reported }
  self = backup
  share_out(edit @book, today)
}
