# Help Log

A daily record of help for a small charity with several grants. Log each visit or food parcel under
a household's nickname. The page decides which grant it counts toward, shows which promises are
falling behind, and prepares each funder's report. It has no server, and the log stays in the
browser.

It's written in Stet, whose pages are experimental. It has been tried only in Chromium.

    stet run --watch    # serves it at http://127.0.0.1:8080 (needs Node 22.15 or later)
    stet test           # runs the tests
    stet prove          # proves the claims
    stet release        # writes the site to site/dist

Serve it at the top of a site, from a host that answers other paths, such as /log, with index.html.

## Using it

Add your first grant, or choose **Look around an example**.

- **Today** logs help. It says where an entry will count before you save it, and shows each promise
  against its pace.
- **Log** has every entry. Open one to correct it, or to keep it with a grant of your choice.
- **Households** renames, merges and separates nicknames, and suggests likely duplicates.
- **Grants** holds each grant's dates, areas and targets, with a chart for each target.
- **Reports** drafts each report. Marking one as sent locks it, and only then can it be copied or
  downloaded, so that what the funder gets is what was locked.
- **Backup** downloads the log or restores it. Clearing the browser's data erases the only other copy.

## A grant's last days

A grant is **finishing** from when it has 28 days or fewer left, counting today, until its final
report is sent.

- Its whole targets, of all four kinds, come before those of every grant that ends later, however
  far behind that one is. It keeps the entries that it needs to reach them, and is given any eligible
  entry that brings it nearer to one.
- Of two finishing grants, the earlier last day comes first. With the same last day, they share as
  other grants do.
- What it doesn't need still shifts, and entries that are reported or placed by hand stay put.
- **This can't bring back an entry that another report locked earlier.** Until its last 28 days, a
  grant's unreported entries can still shift to another, and be locked by that one's report.

Once its final report is sent, a grant reads "Final report sent", and each target is "Met" or "Missed
by N", with nothing due. Extending the grant brings its pace back.

## Where the brief was silent

These are my readings, and the first two are worth checking with a funder.

- **New** means that the charity hadn't helped the household before the grant began. So a household
  can be new to two funders, through different acts of help. Being new is something to set a target
  for, and never a condition of eligibility, since a later merge could then make a sent entry
  ineligible.
- **A merge after a report** leaves that report as it was, and the next one has a correction. After
  a final report, the Reports screen says what to tell the funder.
- **A grant period** is the grant's first day to its last. A renewal is another grant.
- **Eligible** means within the grant's dates, areas and kinds of help. An entry keeps the area that
  it was logged with, even if the household moves.
- **Pace** is a straight line from the first day to the target, rounded down, and today isn't due yet.
- **Entries shift** after each change and each new day. Once finishing grants have what they need,
  entries go first to promises that are behind, favoring those that would have to speed up most, and
  then from targets that are met to those that aren't. They don't shift just to even things out.
- **Help that's logged late** goes in the next report, which says so. A grant takes nothing more
  after its final report, unless it's extended.
- **Sending can't be undone.** A backup that lacks a sent report is refused until the log is erased.

## The rules, and how each is kept

The rules are in site/src/rules, which has no vars or views. All that's saved of the charity's work
is one `Book`, which can be changed only through its methods.

**Proved**

- *No act of help is claimed under two grants.* An entry has room for only one, and a grant's totals
  count just its own entries. If one act is logged twice, that's two entries. The page questions a
  repeat on the same day, which is only tested.
- *No entry is under a grant for which it's ineligible,* after any change to the entry or the grant.
  A saved log or a backup is checked for this as it's read.
- *A household counts once per grant period,* however many entries and nicknames it has, and counts
  as new only as defined above. A merge joins every nickname of the two households, and touches no
  entry or other household.
- *Entries in a sent report are never reassigned.* Sending locks every entry that the report counted.
  No method of the book then moves, changes or removes one, or alters the report, and that includes
  those behind Undo and restoring. Erasing the log or clearing the example throws the whole book away.
- A report's totals are the book's when it's sent, and it starts from the previous report's.
- Sharing out changes no help, and leaves pinned and reported entries alone.
- One open grant is ranked before another exactly when it's finishing and ends first. That entries
  then follow the ranks is only tested.
- Given its count and its days, a promise is flagged exactly when it's a whole unit below its line,
  and the weekly rate that's worked out for it is enough.
- Once a grant's final report is sent, each promise is met or missed, and no weekly rate is worked
  out for it. Before that, none is missed while a day is left. The words for these are only tested.
- No screen sends a report, or uses "Erase this log", without a yes to a question. This rests on
  Stet's experimental model of a page.

**Only tested**

- That sharing out is any good. On generated histories, no eligible entry is left out, none is left
  where a move would help one promise and harm none, and a second run moves nothing. No finishing
  grant is short of a target while a later one holds a free entry that would bring it nearer, or
  that would free one from a third grant. Sharing out tries single moves and pairs, so it may miss
  the best arrangement. A move that broke one of the proved rules would be refused.
- How a report splits its change into a correction and additions, and the dates of its periods.
- Matching typed nicknames and areas, and guessing duplicates.
- All that's drawn, copied or downloaded, and saving, Undo and two tabs at once. The page tests read
  figures back from a small log that was worked out by hand. One uses a log of 5,400 entries.

**Neither.** The browser has no lock on its storage, so if two tabs save within a few milliseconds,
one change may be lost.

## Stet's parts

It uses the look, icons, data_table, dialog, toasts, combobox and uploads. It leaves out extra/undo,
which replaces a value outright and so could take back a sent report, and widgets/tabs, since each
screen has its own address. There's no part for charts, so those are plain SVG.
