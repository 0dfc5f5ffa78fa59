// All that's kept in the browser, and the changes that put one book in the place of another.
import json { Json }
import time { Date }
import ./book { Book, Refusal, keeps_what_was_sent }
import ./help { GrantId, NicknameId }
import ./sharing { only_shares, share_out }

// A backup that's been restored. One that was put together by hand may not say when it was made.
pub data Restored is Json { made_on: Date? }

// A backup holds the same.
pub data Saved is Json {
  book: Book,
  is_example: Bool = false,
  backed_up_on: Date? = none,
  // How many of each grant's reports the latest backup has. An older log has only the day.
  backed_up_reports: Map<GrantId, Int>? = none,
  // This is kept until its warning is dismissed.
  restored: Restored? = none,
  // Households that look alike, but that have been said to be different.
  told_apart: List<(NicknameId, NicknameId)> = [],
}

// Whether `now` still has all that a real funder has been sent. Nor may that have become part of
// the example, which can be thrown away.
pub fn keeps_real_reports(was: Saved, now: Saved) -> Bool {
  claim result
    == (not has_real_reports(was) or not now.is_example and keeps_what_was_sent(was.book, now.book))

  if was.is_example { return true }
  keeps_what_was_sent(was.book, now.book)
    and (not now.is_example or was.book.grants.all((_, grant) => grant.reports.is_empty()))
}

spec fn has_real_reports(saved: Saved) -> Bool {
  not saved.is_example and any _, grant in saved.book.grants { grant.reports.size > 0 }
}

// Whether `now` has a sent report that `was` lacks, other than those that the example comes with.
pub fn gains_a_report(was: Saved, now: Saved) -> Bool {
  // Otherwise, a reload that brings `was` back loses no real report.
  claim if not result and not was.is_example { keeps_real_reports(now, was) }

  opens_example = now.is_example and not was.is_example
  not opens_example and not keeps_what_was_sent(now.book, was.book)
}

// How many of a grant's reports, counting from its first, the latest backup is known to have.
fn Saved.reports_in_backup(self, id: GrantId) -> Int {
  if @backed_up_reports is some(counts) { return counts.get(id) else 0 }
  day = @backed_up_on else return 0
  grant = @book.grants.get(id) else return 0
  grant.reports.find_where(report => report.sent_on >= day) else grant.reports.size
}

// Whether a sent report calls for a backup. A grant's reports are numbered from 1.
pub fn Saved.wants_backup_of(self, id: GrantId, number: Int) -> Bool {
  not @is_example and number > @reports_in_backup(id)
}

pub fn Saved.wants_backup(self) -> Bool {
  @book.grants.any((id, it) => it.reports.size > 0 and @wants_backup_of(id, it.reports.size))
}

fn report_counts(book: Book) -> Map<GrantId, Int> {
  claim every id: GrantId { result.get(id) == book.grants.get(id)?.reports.size }

  Map.of(book.grants.keys(), id => (id, Int(book.grants[id].reports.size)))
}

// This comes just before the log is written to a backup's file.
pub fn Saved.note_backup(edit self, today: Date) {
  claim @notes_just(@book) and @backed_up_on == today and identical(@book, old @book)

  @backed_up_on = today
  @backed_up_reports = report_counts(@book)
}

spec fn Saved.notes_just(self, backup: Book) -> Bool {
  @backed_up_reports is some(counts)
    and every id: GrantId { counts.get(id) == backup.grants.get(id)?.reports.size }
}

// Whatever has been sent since a backup, and on whatever day, a real log asks for just that.
pub proof fn asks_for_what_the_backup_lacks(saved: Saved, backup: Book) {
  require saved.notes_just(backup) and not saved.is_example
  claim every id, grant in saved.book.grants {
    every index, _ in grant.reports {
      saved.wants_backup_of(id, index + 1) == (backup.grants.get(id)?.reports.get(index) is none)
    }
  }

  claim saved.wants_backup() == any id, grant in saved.book.grants {
    grant.reports.size > (backup.grants.get(id)?.reports.size else 0)
  }
}

// Makes any change at all, and takes it back if it fails or would lose a sent report.
pub fn Saved.change_safely<R, E>(edit self, make_change: fn(edit Saved) -> R fails Refusal | E) -> R
    fails Refusal | E {
  claim keeps_real_reports(old self, self)
  claim if fails { identical(self, old self) }

  var changed = copy self

  // An older log's day can vouch only for the reports that it has so far, since clocks go back.
  changed.backed_up_reports = Map.of(@book.grants.keys(), id => (id, @reports_in_backup(id)))
  answer = make_change(edit changed)
  if not keeps_real_reports(self, changed) { fail Refusal.already_reported }
  self = changed
  answer
}

// The example never takes the place of a real log, even one that another tab has just begun.
pub fn Saved.open_example(edit self, example: Book) {
  claim if old (@book.grants.size + @book.entries.size > 0) {
    identical(self, old self)
  } else {
    @is_example and identical(@book, example)
  }

  if @book.is_empty() { self = Saved { book: example, is_example: true } }
}

// Another tab may have put a real log in the example's place.
pub fn Saved.close_example(edit self) {
  claim if old @is_example {
    not @is_example and @book.is_empty()
  } else {
    identical(self, old self)
  }

  if @is_example { self = Saved { book: Book() } }
}

// This is refused only if the backup lacks a report that has really been sent.
pub fn Saved.restore(edit self, backup: Saved, today: Date) {
  claim succeeds == keeps_real_reports(old self, backup)
  claim keeps_real_reports(old self, self)
  claim if fails {
    identical(self, old self)
  } else {
    only_shares(backup.book, @book) and @notes_just(backup.book) and identical(self, Saved {
      ..backup,
      book: @book,
      backed_up_reports: @backed_up_reports,
      restored: Restored { made_on: backup.backed_up_on },
    })
  }

  if not keeps_real_reports(self, backup) { fail Refusal.already_reported }
  self = backup
  @backed_up_reports = report_counts(backup.book)
  @restored = Restored { made_on: backup.backed_up_on }
  share_out(edit @book, today)
}
