# Help Log

Help Log is a daily record of help for a small charity with several grants. You log each visit or
food parcel under a household's nickname. The page decides which grant it counts toward, shows which
promises are falling behind, and prepares each funder's report. It has no server, and the log stays
in your browser.

## Running it

Run `stet run --watch` in this folder, and open http://127.0.0.1:8080. That needs Node 22.15 or
later. The page is written in Stet, whose pages are experimental, and it has been tried only in
Chromium.

### A first grant, from start to report

This grant lasts just three days, so the figures are the same on any date. Start with an empty log.

1. **Add a grant.** Choose **Add my first grant**, and name it Parish. Make its first day yesterday
   and its last day tomorrow. Promise 3 households and 9 food parcels, and choose **Save grant**.
2. **Log help.** Type Ann under Household and Quay under Area, and choose **Log it**. The page says
   "Logged a food parcel for Ann, toward Parish." Do the same for Bo, who also lives in Quay.
3. **Read the pace.** One of the three days has gone, so 1 household and 3 parcels are due. Today
   says "1 of 2 promises is falling behind.", and shows:

       Households     2 of 3   On pace
       Food parcels   2 of 9   1 behind   7 more in 2 days.

4. **Catch up.** Set Day to yesterday, and log another parcel for Ann. Parcels go up to 3 of 9, but
   households stay at 2, since Ann counts once. Today says "Every promise is on pace."
5. **Send a report.** On Reports, choose **Prepare the report**. The draft shows:

       Measure                Added   Total so far   Target
       Households                 2              2        3
       New households             2              2
       Returning households       0              0
       Visits                     0              0
       Food parcels               3              3        9

   Choose **Mark as sent**, and then **Lock the report**. You can now copy, print or download it for
   the funder, and Log shows all three entries as "In report 1".

To clear it away, choose **Erase this log** on Backup. For a fuller log to explore, choose **Look
around an example** on the first screen.

### The screens

- **Today** logs help, says where an entry will count before you save it, and shows the pace.
- **Log** has every entry. Open one to correct it, or to keep it with a grant of your choice. It's
  also where you bring in a spreadsheet of past help.
- **Households** renames, merges and separates nicknames, and suggests likely duplicates. Open a
  household to say that it has moved.
- **Grants** holds each grant's dates, areas and targets, with a chart for each target.
- **Reports** drafts each report, and keeps those that you've sent.
- **Backup** downloads the log or restores it. Clearing the browser's data erases the only other
  copy.

## What's proved, and what's only tested

### The brief's three rules are proved

1. **No act of help is claimed under two grants, or under one for which it's ineligible.** An entry
   has at most one grant, and a grant's totals count just its own entries. That grant covers the
   entry's day, area and kind, after any change to either. Logging adds just one entry, and the only
   other ways to gain any are a spreadsheet, Undo and restoring.
2. **A household counts once per grant period,** however many entries and nicknames it has. It's new
   only if it has no entry before the grant's first day, and isn't marked as helped before the log.
   A report adds a household only if the grant's earlier reports had none of its entries. The
   exception is a report that was sent outside this log, whose households are whatever you say.
3. **Entries in a sent report are never reassigned.** Sending locks every entry that the report
   counted, and no other. After that, no change to the log moves, edits or removes one, or alters
   the report, and nor does Undo. A grant's latest report has just as many visits and parcels as are
   locked to it, and a closed grant holds nothing unreported. Nothing protects a report from erasing
   or from losing the browser's data, and nothing in the example is protected, even if you added it.

The proofs share three limits:

- **They cover the log, and not the forms and screens,** except where one says so.
- **They take the log at its word.** One act that's entered twice is two entries, and two nicknames
  are two households until you merge them. An entry's area is the one that's written on it.
- **Each is about one change.** Entries are shared out afterward, which may shift any that aren't
  reported or placed by hand. That a change finishes at all is only tested.

### These are proved too

- **Entries and grants.** A change to one entry leaves the others alone, and a change to one grant
  leaves other grants and their entries alone. Each goes through whenever it's valid. Only a report
  or a change to its terms closes a grant, apart from Undo and restoring. Looking up an area gives a
  spelling that's in use, if one matches, and an exact match comes first.
- **Sharing out** changes only which grant an entry counts toward, and leaves alone any that's
  reported or placed by hand. Every other entry gets a grant, if an open one covers it. One open
  grant comes before another exactly when it's finishing and ends first, though it's only tested
  that entries are then shared out in that order.
- **Pace** comes from each target's own count and its grant's days. A promise is flagged exactly when
  it's at least one below what's due, and keeping to the weekly rate that's given would reach it.
  After the final report, each is met or missed, with no weekly rate. Before that, none is missed
  while a day is left.
- **A merge** joins every nickname of the two households. Merging and separating touch no entry, and
  don't change how any other household counts. Renaming, and forgetting households that have no
  entries, change no grant's counts.
- **A nickname** that's in use never starts a second household, and renaming keeps nicknames
  distinct. Renaming keeps the name that's given up, and only Undo, restoring, erasing or forgetting
  a household with no entries can lose one. A name in a file means the nickname that has it now, or
  else the last to have had it, and then starts no household.
- **A move** gives the new area to the household's unreported entries from its first day there on.
  It changes just the entries that it counted, never earlier help or another household's, and it
  adds none and loses none. Days, kinds, nicknames and notes stay, and an entry keeps its grant just
  if that covers the new area.
- **A report that's sent from here** has the log's totals at that time. It starts from the previous
  report's totals, and from the day after that one's last, or the grant's first day if that's later.
  Its correction comes from counting the locked entries again, and is never to visits or parcels.
  It adds just the acts that it locks, and it's final exactly when it closes the grant.
- **A report that was sent outside this log** locks just the entries that it's given, and moves no
  others unless it closes their grant. It has the last day and the households that it's given, and
  it's final exactly when it closes the grant. Its preview starts from the previous report's totals
  and last day.
- **A spreadsheet's rows,** once they've been read, all come in or none does. Each row then has an
  entry with its household, day and kind, which is locked to the row's grant if it names one.
  Nothing else is locked, no entry is lost or has its help rewritten, and no lock changes.
- **A backup** that can be read and saved is refused exactly when restoring it would lose a real
  report, or make one part of the example. After one is made or restored, the log wants another just
  when it has a report that the backup lacks, though remembering that through later changes is only
  tested. Opening the example and clearing it leave a real log alone.
- **No screen** sends a report, brings in a file with one, erases the log, discards a damaged one or
  clears the example without a yes to a question. No code saves without first waiting for a turn,
  and apart from erasing and discarding, every save goes through the check on sent reports, below.
  These proofs are about the screens, and rest on Stet's experimental model of a page.

### These are checked as the page runs

- A saved log or a backup is refused as it's read if an entry is ineligible or lacks its grant or
  nickname, or if the locks don't match the reports. That catches damage, but not a file that's been
  edited to be consistent.
- A save is refused if it would lose a real report, or change one or its entries. That also covers
  code that puts a whole other log in the place of this one.
- A file or a move is refused if another tab has overtaken it, as "Several tabs" describes.
- A change that brings a sent report is taken back if the browser can't save it. Spotting such a
  change is proved to miss no real report that a real log gains. Taking it back is only tested.

### These are only tested

- **The forms and screens.** Tests read back what's drawn, copied and downloaded, from small logs
  that were worked out by hand, and one uses 5,400 entries. They check that each form hands over
  what was typed, that each question is the right one and is asked when it should be, and that the
  page keeps up with the date and says when a report is due.
- **How good the sharing out is, and that it ends.** On generated histories, no entry is left where
  one shift would help a promise and harm none, and a second run shifts nothing. On small generated
  logs, no two shifts would help either. No finishing grant is short of a target while a later one
  holds a free entry that would bring it nearer, or that would free one from a third grant.
- **The running totals.** Those behind the charts, sharing out and the list of households are
  compared with plain counts on the same histories. Other generated logs check that an entry is said
  to add a household, or to be needed by a finishing grant, just when that's so.
- **Telling names and acts apart.** Tests check which spellings are the same nickname or area, which
  households are suggested as duplicates, and that an act that's already in the log is noticed. They
  also check that a grant covers just the areas that were typed or picked.
- **Reading a spreadsheet.** Tests check the reasons for refusing one, and that a good one isn't
  refused. Matching rows to entries is compared with trying every way on 3,000 small cases. On 2,000
  more, bringing a file in is compared with plain counts, and bringing it straight in again changes
  nothing. Tests also check that two rows never share an entry, that no extra entry is added, that
  a new one has its row's area and note, and that a saved outside report follows on from the last.
- **Old nicknames.** On 300 generated histories of merges, separations, renames and Undo, each of
  the Log's downloads is tried against every later log, and brings no act in again without a warning.
  Other tests check that Undo keeps the name that it takes away, and what the summary says.
- **Moves.** On the generated histories, a move comes to the same as correcting each entry. Other
  tests check all that the page says of one, and that it waits for your yes.
- **Saving and backups.** Tests check that Undo and restoring refuse when they should, and that
  erasing leaves nothing behind. They check that a backup really has its reports, and that the
  screens ask for one when they should, even in an older log.
- **Several tabs.** In Chromium, no save is lost when three tabs log as fast as they can, or when one
  locks a report, logs help or restores a backup while another saves a grant of 5,000 parcels.
- **Speed.** A file of 5,000 rows for 400 households is shown within 10 seconds, and comes in within
  10 more. A move of 5,000 entries is counted within 10 seconds, and made within 10 more.

## The rules in detail

The brief, SPEC.md, leaves much of this open. What "new" means, and what a merge does to a sent
report, are worth checking with a funder.

### Where help counts

**Help is eligible** if it's within a grant's dates, areas and kinds of help. A grant's period is
its first day to its last, so a renewal is another grant.

**Pace** is a straight line from the first day to the target, rounded down, and today isn't due yet.

**Entries shift** after each change and each new day, unless they're reported or placed by hand.
Once finishing grants have what they need, entries go first to promises that are behind, favoring
those that would have to speed up most, and then from targets that are met to those that aren't.
They don't shift just to even things out. The page tries shifts singly and in pairs, so it may miss
the best arrangement.

**A grant is finishing** from when it has 28 days or fewer left, counting today, until its final
report is sent.

- Its whole targets, of all four kinds, come before those of every grant that ends later, however
  far behind that one is. It keeps the entries that it needs to reach them, and is given any eligible
  entry that brings it nearer to one.
- Of two finishing grants, the earlier last day comes first. With the same last day, they share as
  other grants do.
- An entry that it needs says of each grant that comes after it, "Could count here, but Parish is
  finishing and needs it". One that's placed by hand says just "Could count here".
- Until those last 28 days, its unreported entries can shift to another grant and be locked by that
  one's report, and then it can't have them back.

**At midnight,** the form for logging moves to the new day, unless an entry has been begun.

### Households and areas

**A household is new** to a grant if the charity hadn't helped it before the grant began. So it can
be new to two funders, through different acts of help. Being new is something to set a target for,
and never a condition of eligibility, since a later merge could then make a sent entry ineligible.

**"We helped them before this log began"** makes a household returning for every grant, and asks for
no date. Wherever it's ticked, the page says so, and that if the first help came after a grant began,
you should untick it and log that help with its own day.

**A nickname or a grant's name** is the same whatever its capitals and extra spaces. **An area** also
ignores accents and apostrophes, straight or curly, and takes a full stop, comma or hyphen as a
space. So "st. johns" is "St John's", but "Zone 1-2" isn't "Zone 12". An area that's typed takes the
spelling that's in use.

**Two spellings that a log already has stay two areas,** so to count both, list both in the grant.
Typing either exactly gives that one, and a household goes on bringing the one that it last had. Any
other spelling gets the one that differs only in capitals or spaces, or failing that, one that a
grant lists.

**A grant's areas go in one at a time.** All that you type before Enter or Tab is one area, commas
included, and so is anything that's left in the field when you save. A suggestion is taken only if
you pick it.

**An entry keeps the area that it was logged with,** unless you correct it or say that its household
has moved. Households and the form for logging go by the area of a household's latest entry.

**Correcting an entry to another household asks which area is right,** if that household is in the
log, its latest area differs from the entry's, and you haven't typed in Area. Cancel goes back to
the form with nothing saved. Another of the same household's nicknames isn't asked about.

**When a household moves,** open it and choose **They've moved…**. Give the new area, which is
suggested as when logging, and its first day there, which can't be after today. Its entries from
that day on take the new area, under all of its nicknames, whatever area they had, and are then
shared out again.

- Nothing changes until you say yes to how many entries will change, which leaves out any that
  already have that area.
- An entry in a sent report keeps its area and its grant, while the others move. The page says how
  many are left behind, and names any funder that has one and doesn't cover the new area, since you
  may need to tell them. It also says if the household's latest entry will stay in the old area.
- An entry that's placed by hand stays put if its grant covers the new area. Otherwise it's shared
  out again, and the page says so first. One that's kept out of every grant stays out.
- If no entry would change, the page says why, and that you can type the new area with their next
  help. Nothing is remembered for later.

### Reports

**Marking a report as sent locks it.** Only then can it be copied or downloaded, so that what the
funder gets is what was locked.

**The next report puts things right.** It takes in help that was logged late, and says so. If you've
merged households since the last one, it has a correction. After a final report, the Reports screen
says what to tell the funder.

**A final report closes its grant,** which takes nothing more. The grant reads "Final report sent",
and each target is "Met" or "Missed by N", with nothing due. Once any grant is closed, Today says
"Every open grant is on pace." in place of "Every promise is on pace."

**Extending a closed grant** opens it again, and brings its pace back. Moving a grant's last day back
to its latest report's makes that report the final one, though its title stays. The page asks first.

### Bringing in a spreadsheet

Add the grants first, and then choose **Bring in a spreadsheet** on Log, which offers a template.
Nothing changes until you say yes to a summary of what would come in. A file comes in whole or not
at all, and bringing it straight in again changes nothing.

**The file** is CSV, with commas or semicolons, in UTF-8 or Windows-1252. Its first row names the
columns, in any order and capitals: Day, Household, Help and Area, and optionally Note and Reported
to. Other columns aren't kept, and blank rows are skipped.

- A day is 2027-02-03, or has slashes and a four-digit year. For slashes, the page asks once a file
  whether the day or the month comes first, even if only one would fit. 2027/02/03 is read only
  with the month first.
- Help is "visit", "parcel" or "food parcel". Nicknames, areas and grant names match as if typed,
  and a new one keeps its first row's spelling.
- Reported to is blank, or names the grant whose funder already has that act.
- The Log's own download works too. A row whose State is "In report N" is reported to its Counts
  toward. It's no backup: a grant's reports become one, and merges, placing by hand and "helped
  before this log began" don't come with it.

**A row with the same household, day and kind as an entry is that entry,** which keeps its area and
note. So it's the entry's area that a grant has to cover. Each entry matches one row at most, and
leftover rows are new acts. Where there's a choice, rows are matched so that none is refused if that
can be done, with a reported row going first to an entry that's locked to its grant. After that, a
row prefers an entry with its area, then its very nickname, then its note, then its grant.

**A row no longer matches once you've changed that entry's nickname, day or kind,** and would come
in again as a new act. Renaming, merging or separating its household isn't such a change, and the
Log's download gives each entry the nickname that it was logged under.

**In a file, a nickname means whoever has it now, or else whoever had it last.** So a nickname that
you've renamed still means that household, and the summary says so. The summary also warns you of
each other household that once had the name, whose help could come in again. Backups keep old
nicknames, but typing one when logging starts a new household.

**Two kinds of file can bring help in again with no warning:**

- One uses a nickname that you renamed before the page's update of January 2027, or since a backup
  that you've restored. That comes in as a new nickname, unless you change it in the file first.
- The other is a download from before that update, which gives a merged entry its household's
  nickname. Don't bring it in if the two have been separated since.

**Rows that were reported are locked** in one report for each grant, marked "Sent outside this log".
The page asks for the last day that your reports covered. It's that grant's next report, with the
usual rules for its dates, for being final, for saving and for backups.

- It has those rows and no others. A matching entry that's unreported moves to that grant, even if
  it was placed by hand.
- Other rows are shared out as usual, and may go in a later report as late help. If the report is
  the final one, the grant lets go of everything that isn't in a report, even if placed by hand.
- Its visits and parcels come from its rows. Its Households and New households can be changed to
  what the funder was really told, with New no higher than Households, and the next report corrects
  the difference. As in any report, those are totals so far, which take in earlier reports.

**The whole file is refused** if a column is missing or named twice, or if any row has a problem.
Each such row is listed by its number in the spreadsheet, with one of these reasons:

- A required cell is blank or unreadable, or its day is after today. A row is also unreadable if it
  runs past the heading's last column, or names two grants. A quotation mark that's never closed
  hides the rows after it.
- Its grant is unknown, doesn't cover it, or is closed and lacks it.
- It's to be locked, but is after the last day that you gave.
- It names one grant, but its entry is in another's report.

A list of up to ten refused or repeated rows shows whole, and a longer one says that it scrolls.

### Undo

The notice that follows a change offers Undo, which takes all of it back, even a move or a file,
unless the log has changed since. Sending a report can't be undone, and nor can a file that brings
one. A rename that you undo still leaves an old nickname, since you may have made a download in
between.

### Saving

**If the browser can't save a change,** it stays in that tab, with a warning to download a backup.
That tab doesn't hear of other tabs' work. If its backup lacks a report for that reason, it says so
and asks for another, but other tabs can't be told.

**A change that brings a sent report is made only if it can be saved,** whether you lock a draft,
bring in a file or restore a backup. The example opens regardless, since its reports are made up. A
report that couldn't be saved stays a draft on every screen and in any backup. The page says why,
and offers to try again until it's reloaded or the draft is edited.

**If the saved log can't be read,** the page starts empty, so any backup can replace it. It offers
the damaged text to download, even after another log takes its place, until that's discarded or
erased. Only the latest such text is kept.

### Backups

**A sent report calls for a backup.** Its page and Today ask until one that has it is downloaded,
which doesn't hold up copying it. The example doesn't ask, and nor do the reports in a backup that's
been restored. A log from an earlier version of the page asks unless its last backup was on a later
day than its last report. Apart from that, Today asks when the last backup is 30 days old, even in a
restored log. The page can't tell whether the browser kept a download.

**A backup that lacks a sent report is refused** until the log is erased. Restoring says when the
backup was made, and warns that help in any report sent since could be claimed again. The warning
stays on every screen, even after a reload, until it's dismissed.

### Several tabs

**Tabs take turns to save.** However slow one tab's change is, another's waits for it, and is then
made to the log as it stands. A change that's still waiting when its tab is closed isn't made. A
form's questions, such as whether an act repeats another, go by the log as it was before the wait.

**A change that has been overtaken is refused with a reason,** and its form keeps what you typed:

- A form isn't saved if another tab has changed what it shows.
- A report has to be looked over again if its figures have changed, even on a second try at saving.
- A move has to be looked over again if its entries have changed, or what you were told of them.
- A file has to be looked over again, and a backup chosen again, if the log has changed at all
  since you saw it.

**Turns go by the browser's own locks,** which it has only for https, or for a site on its own
machine. Anywhere else, a slow save can wipe out another tab's, and every screen says to keep to one
tab. Nor does a tab take turns if it was opened with an earlier version of the page, so reload any
that's still open.

## Known limits

- Help that's logged late, for a day before a household moved, starts with the new area.
- Correcting an entry to a household that's already in the log silently leaves "We helped them before
  this log began" behind, whereas merging the two would keep it.
- If you tick that box while two households are merged, both keep it once they're separated.
- Separating frees just one nickname, so if Cy was merged into Bo and Bo into Ann, separating Bo
  leaves Cy with Ann.
- Duplicates are suggested only within one area, so a move can hide a likely one.
- A merge can show that one act was reported to two funders, but the page only says to delete the
  extra entry, which is locked, and never to tell a funder.
- A tab that couldn't save stays unable to once another tab has saved, and reloading it loses what
  it logged.
- A backup of the example can replace a real log that has no report, since the question gives only
  counts, and there's no Undo.
- If two rows running have a bare `"` as a ditto mark, the second is read as part of the first one's
  note, and only the summary's count shows it.
- Downloaded spreadsheets have no byte-order mark, so Excel may garble letters such as é and ’.
- A file is slow to show and to bring in if it has thousands of different households: each step takes
  10 to 20 seconds for 5,000, and the file that the tests time has only 400.

## Notes for a programmer

    stet test           # runs the tests, and with --scripts tries large logs and tabs in Chromium
    stet prove          # proves the claims
    stet release        # writes the site to site/dist

Serve the site at the top of its host, by https, and answer other paths, such as /log, with
index.html.

The code is in site/src:

- **rules/** has the rules and their claims, with no screens. It calls the saved log a `Book`, and
  a change that the book turns down a `Refusal`.
- **store.stet** keeps the book in the browser, and its heading says how each change is saved.
  turns.stet has tabs take turns, setback.stet says why a change wasn't made, and calendar.stet has
  the date.
- **screens/** has a file for each address, and **parts/** has the forms and pieces that they draw.
- **testing/** has the page tests' helpers: logs to start from, steps to take, and what's shown.
  A test goes beside the file that it's about. If its subject spans several screens, it goes at the
  top under that subject's name, as in two_tabs.tests. readme.tests follows the example above.

Of Stet's parts, it uses the look, icons, data_table, dialog, toasts, combobox and uploads. It
leaves out extra/undo, which replaces a value outright and so could take back a sent report, and
widgets/tabs, since each screen has its own address. A grant's areas use a plain combobox, since
MultiSelect ends what's typed at a comma, and takes its first suggestion on Enter. There's no part
for charts, so those are plain SVG. A file's refused and repeated rows are a sentence each, so
they're plain lists and not data tables.
