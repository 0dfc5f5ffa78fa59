# Help Log

A daily record of help for a small charity with several grants. Log each visit or food parcel under
a household's nickname. The page decides which grant it counts toward, shows which promises are
falling behind, and prepares each funder's report. It has no server, and the log stays in the
browser.

It's written in Stet, whose pages are experimental. It has been tried only in Chromium.

    stet run --watch    # serves it at http://127.0.0.1:8080 (needs Node 22.15 or later)
    stet test           # runs the tests, and with --scripts tries large logs and tabs in Chromium
    stet prove          # proves the claims
    stet release        # writes the site to site/dist

Serve it at the top of a site, by https, from a host that answers other paths, such as /log, with
index.html.

## Using it

Add your first grant, or choose **Look around an example**.

- **Today** logs help. It says where an entry will count before you save it, and shows each promise
  against its pace.
- **Log** has every entry. Open one to correct it, or to keep it with a grant of your choice. It's
  also where a spreadsheet of past help is brought in.
- **Households** renames, merges and separates nicknames, and suggests likely duplicates. Open a
  household to say that it has moved.
- **Grants** holds each grant's dates, areas and targets, with a chart for each target.
- **Reports** drafts each report. Marking one as sent locks it, and only then can it be copied or
  downloaded, so that what the funder gets is what was locked.
- **Backup** downloads the log or restores it. Clearing the browser's data erases the only other copy.

If the saved log can't be read, the page starts empty and offers the damaged text to download. It goes
on offering it after another log takes its place, until it's discarded or erased. Only the latest
such text is kept.

## Bringing in a spreadsheet

Add the grants first, and then choose **Bring in a spreadsheet** on Log, which offers a template. A
file comes in whole or not at all, and bringing it straight in again changes nothing.

**The file** is CSV, with commas or semicolons, in UTF-8 or Windows-1252. Its first row names the
columns, in any order and capitals: Day, Household, Help and Area, and optionally Note and Reported
to. Other columns aren't kept, and blank rows are skipped.

- A day is 2027-02-03, or has slashes and a four-digit year. For slashes, the page asks once a file
  whether the day or the month comes first, even if only one would fit. 2027/02/03 is read only
  with the month first.
- Help is "visit", "parcel" or "food parcel". Nicknames, areas and grant names match as if typed,
  and a new one keeps its first row's spelling.
- Reported to is blank, or names the grant whose funder already has that act.
- The Log's own download works too. A row whose State is "In report N" is reported to its Counts
  toward. It's no backup: a grant's reports become one, and merges, placing by hand and "helped
  before this log began" don't come with it.
- A download gives each entry the nickname that it was logged under, so it still matches whatever
  you merge or separate. **One from before the page's update of January 2027** gives a merged entry
  its household's nickname. If the two have been separated since, that row comes in as a new act,
  with no warning, so don't bring such a file in.

**A row with the same household, day and kind as an entry is that entry,** which keeps its area and
note. So it's the entry's area that a grant has to cover. Each entry matches one row at most, and
leftover rows are new acts. Where there's a choice, rows are matched so that none is refused if that
can be done, with a reported row going first to an entry that's locked to its grant. After that, a
row prefers an entry with its area, then its very nickname, then its note, then its grant.

**A row no longer matches once you've changed that entry's nickname, day or kind,** and would come
in again as a new act. Renaming, merging or separating its household isn't such a change.

**In a file, a nickname that you've renamed still means that household,** and the summary says so.
Backups keep old nicknames, and typing one when logging still starts a new household.

- If several households have had it, it means the last, and if one has it now, the row is theirs.
  The summary then warns you of each other household that had it, whose help could come in again.
- A rename that you undo counts too, since you may have made a download in between.
- **Renames from before the page's update of January 2027 can't be known,** and nor can those made
  since a backup that you've restored. Such a name comes in as a new nickname with new acts, unless
  you change it in the file first.

**Rows that were reported are locked** in one report for each grant, marked "Sent outside this log".
The page asks for the last day that your reports covered. It's that grant's next report, with the
usual rules for its dates, for being final, for saving and for backups, and it can't be undone.

- It has those rows and no others. A matching entry that's unreported moves to that grant, even if
  it was placed by hand.
- Other rows are shared out as usual, and may go in a later report as late help. If the report is
  the final one, the grant lets go of everything that isn't in a report, even if placed by hand.
- Its visits and parcels come from its rows. Its Households and New households can be changed to
  what the funder was really told, with New no higher than Households, and the next report corrects
  the difference. As in any report, those are totals so far, which take in earlier reports.

**Nothing changes until you say yes** to a summary of what would come in. If the log has changed by
then, you look again. Undo takes back a file that locked nothing. If the browser can't save such a
file, it stays in that tab with the usual warning, but one with a report isn't brought in. A list
of up to ten repeated or refused rows shows whole, and a longer one says that it scrolls.

**The whole file is refused** if a column is missing or named twice, or if any row has a problem.
Each such row is listed by its number in the spreadsheet, with the reason:

- A required cell is blank or unreadable, or its day is after today. A row is also unreadable if it
  runs past the heading's last column, or names two grants. A quotation mark that's never closed
  hides the rows after it.
- Its grant is unknown, doesn't cover it, or is closed and lacks it.
- It's to be locked, but is after the last day that you gave.
- It names one grant, but its entry is in another's report.

## Keeping a sent report locked

**A report is sent only once its lock is saved.** If the browser can't save it, it stays a draft on
every screen and in any backup. The page says why, and offers to try again until it's reloaded or
the draft is edited. If the figures have changed by then, the draft has to be looked over again.
Reports that were saved earlier stay available. In the same way, a backup that brings a sent report
is restored only if it can be saved. The example opens even if it can't be saved, since its reports
are made up.

**A sent report calls for a backup.** Its page and Today ask until one that has it is downloaded,
which doesn't hold up copying it. The example doesn't ask, and nor do the reports in a backup that's
been restored. A log from an earlier version of the page asks unless its last backup was on a later
day than its last report. Apart from that, Today asks when the last backup is 30 days old, even in a
restored log. The page can't tell whether the browser kept a download.

A tab with a change that it couldn't save doesn't hear of other tabs' work. If its backup lacks a
report for that reason, that tab says so and asks for another, but other tabs can't be told.

**Restoring says when the backup was made,** and warns that help in any report sent since could be
claimed again. The warning stays on every screen, even after a reload, until it's dismissed.

## Several tabs

**Tabs take turns to save.** However slow one tab's change is, another's waits for it, and is then
made to the log as it stands. If it no longer fits, it's refused with a reason, and its form keeps
what you typed. So a report whose figures have changed meanwhile has to be looked over again, and a
backup has to be chosen again. A change that's still waiting when its tab is closed isn't made. A
form's questions, such as whether an act repeats another, go by the log as it was before the wait.

Turns go by the browser's own locks, so there's no gap in which two saves can cross. A browser has
those only for https, or for a site on its own machine. Anywhere else, a slow save can still wipe
out another tab's, and every screen says to keep to one tab. Nor does a tab take turns if it was
opened with an earlier version of the page, so reload any that's still open.

## A grant's last days

A grant is **finishing** from when it has 28 days or fewer left, counting today, until its final
report is sent.

- Its whole targets, of all four kinds, come before those of every grant that ends later, however
  far behind that one is. It keeps the entries that it needs to reach them, and is given any eligible
  entry that brings it nearer to one.
- Of two finishing grants, the earlier last day comes first. With the same last day, they share as
  other grants do.
- What it doesn't need still shifts, and entries that are reported or placed by hand stay put.
- An entry that it needs says of each grant that comes after it, "Could count here, but Parish is
  finishing and needs it". One that's placed by hand says just "Could count here".
- **This can't bring back an entry that another report locked earlier.** Until its last 28 days, a
  grant's unreported entries can still shift to another, and be locked by that one's report.

Once its final report is sent, a grant reads "Final report sent", and each target is "Met" or "Missed
by N", with nothing due. Extending the grant brings its pace back. Moving its last day back to its
latest report's makes that report the final one, though its title stays. The page asks first. Once any
grant is closed, Today says "Every open grant is on pace." in place of "Every promise is on pace."

## Areas

An area that's typed takes the spelling that's in use. Capitals, extra spaces, accents and apostrophes
(straight or curly) are ignored, and a full stop, comma or hyphen is a space. So "st. johns" is
"St John's", but "Zone 1-2" isn't "Zone 12". Nicknames and grant names ignore only capitals and extra
spaces.

**A grant's areas go in one at a time.** All that you type before Enter or Tab is one area, commas
included, and so is anything that's left in the field when you save. A suggestion is taken only if
you pick it. A grant that was saved earlier keeps the areas that it has, so check its card.

**Two spellings that a log already has stay two areas,** since entries and grants keep their
spellings. Typing either exactly gives that one, and a household goes on bringing the one that it
last had. To count both, list both in the grant. Any other spelling gets the one that differs only
in capitals or spaces, or failing that, one that a grant lists.

**Correcting an entry to another household asks which area is right,** if that household is in the
log, its latest area differs from the entry's, and you haven't typed in Area. Cancel goes back to
the form with nothing saved. A new nickname isn't asked about, and nor is another of the same
household's.

## When a household moves

Open it on Households and choose **They've moved…**. Give the new area, which is typed and suggested
as when logging, and its first day there, which can't be after today.

**Its entries from that day on take the new area,** under all of its nicknames, whatever area they
had. Their day, kind, nickname and note stay. Help from before that day and other households' help
keep their areas, and no entry is added or lost. Entries are then shared out as after any
correction, and one Undo takes back the whole move.

- **An entry that's in a sent report keeps its area and its grant,** since a sent report never
  changes. The others still move. The page says how many are left behind, and names any funder that
  has one and doesn't cover the new area, since you may need to tell them.
- An entry that's placed by hand stays put if its grant covers the new area. Otherwise it's shared
  out again, and the page says so first. One that's kept out of every grant stays out.
- **Nothing changes until you say yes** to how many entries will change, which leaves out any that
  already have that area. If another tab has changed those entries or what you were told, the yes
  moves nothing, and you look again.
- If no entry would change, the page says why, and that you can type the new area with their next
  help. Nothing is remembered for later.
- Households and the form for logging go by the latest entry's area, even if that's one that a sent
  report has kept in the old area. The page says when that will be so.

## Help from before the log

"We helped them before this log began" makes a household returning for every grant, and asks for no
date. Wherever it's ticked, the page says so, and that if the first help came after a grant began, the
box should be unticked and that help logged with its own day.

## Where the brief was silent

These are my readings, and the first two are worth checking with a funder.

- **New** means that the charity hadn't helped the household before the grant began. So a household
  can be new to two funders, through different acts of help. Being new is something to set a target
  for, and never a condition of eligibility, since a later merge could then make a sent entry
  ineligible.
- **A merge after a report** leaves that report as it was, and the next one has a correction. After
  a final report, the Reports screen says what to tell the funder.
- **A grant period** is the grant's first day to its last. A renewal is another grant.
- **Eligible** means within the grant's dates, areas and kinds of help. An entry keeps the area that
  it was logged with, unless you correct it, or say that its household had moved by that day. One
  that's in a sent report always keeps it.
- **Pace** is a straight line from the first day to the target, rounded down, and today isn't due yet.
- **Entries shift** after each change and each new day. Once finishing grants have what they need,
  entries go first to promises that are behind, favoring those that would have to speed up most, and
  then from targets that are met to those that aren't. They don't shift just to even things out.
- **Help that's logged late** goes in the next report, which says so. A grant takes nothing more
  after its final report, unless it's extended.
- **A form that's left open** isn't saved if another tab has changed what it shows. At midnight, the
  form for logging moves to the new day, unless an entry has been begun.
- **Sending can't be undone.** A backup that lacks a sent report is refused until the log is erased.

## The rules, and how each is kept

The rules are in site/src/rules, and apply to the saved log, which the code calls a `Book`. The
proofs share these limits:

- **They cover the log, and not the forms and screens.** That a form hands over what you typed, and
  that a screen shows the right figures, are only tested.
- **They take the log at its word.** One act that's entered twice is two entries, and two nicknames
  are two households until you merge them. An entry's area is the one that's written on it.
- **Each is about one change.** Entries are shared out afterward, which may shift any that aren't
  reported or placed by hand. That a change finishes at all is only tested.

**Proved: the brief's rules**

- *No act of help is claimed under two grants.* An entry has at most one grant, and a grant's totals
  count just its own entries. Logging adds just one entry, and the only other ways to gain any are a
  spreadsheet, Undo and restoring. Noticing that an act is already in the log is only tested.
- *No entry is under a grant for which it's ineligible,* by its day, area or kind, after any change
  to the entry or the grant. Looking up an area gives a spelling that's in use, if one matches, and
  an exact match comes first.
- *A household counts once per grant period,* however many entries and nicknames it has. It's new
  only if it has no entry before the grant's first day, and isn't marked as helped before the log.
  A report adds a household only if the grant's earlier reports had none of its entries. The
  exception is a report that was sent outside this log, whose households are whatever you say.
- *Entries in a sent report are never reassigned.* Sending locks every entry that the report
  counted, and no other. After that, no change to the log moves, edits or removes one, or alters the
  report, and nor does Undo. A grant's latest report has just as many visits and parcels as are
  locked to it, and a closed grant holds nothing unreported.
- A backup that can be read and saved is refused exactly when restoring it would lose a real report,
  or make one part of the example. Opening the example and clearing it leave a real log alone.
  Nothing protects a report from erasing or from losing the browser's data, and nothing in the
  example is protected, even if you added it.

**Proved: the rest**

- A merge joins every nickname of the two households. Merging and separating touch no entry, and
  don't change how any other household counts. Renaming, and forgetting households that have no
  entries, change no grant's counts.
- A nickname that's in use never starts a second household, and renaming keeps nicknames distinct.
- Renaming keeps the name that's given up, and only Undo, restoring, erasing or forgetting a
  household with no entries can lose one. A name in a file means the nickname that has it now, or
  else the last to have had it, and then starts no household. That Undo keeps the name that it takes
  away is only tested, and so is what the summary says of old names.
- A change to one entry leaves the others alone, and a change to one grant leaves other grants and
  their entries alone. Each goes through whenever it's valid.
- A move gives the new area to the household's unreported entries from its first day there on. It
  never changes earlier help or another household's, and adds no entry and loses none. Days, kinds,
  nicknames and notes stay, and an entry keeps its grant just if that covers the new area. It
  changes just the entries that it counted. That the page waits for your yes is only tested.
- A report that's sent from here has the log's totals at that time. It starts from the previous
  report's totals, and from the day after that one's last, or the grant's first day if that's later.
  Its correction comes from counting the locked entries again, and is never to visits or parcels.
  It adds just the acts that it locks, and it's final exactly when it closes the grant.
- A report that was sent outside this log locks just the entries that it's given, and moves no
  others unless it closes their grant. It has the last day and the households that it's given, and
  it's final exactly when it closes the grant. That it starts from the previous report's totals and
  last day is proved of its preview, and only tested of the report that's saved.
- Once a spreadsheet's rows have been read, they all come in or none does. Each row then has an
  entry with its household, day and kind, which is locked to the row's grant if it names one.
  Nothing else is locked, no entry is lost or has its help rewritten, and nothing that was locked
  changes. It's only tested that a new entry has its row's area and note, that two rows never share
  an entry, and that no extra entry is added.
- Sharing out changes only which grant an entry counts toward, and leaves alone any that's reported
  or placed by hand. Every other entry gets a grant, if an open one covers it.
- One open grant comes before another exactly when it's finishing and ends first. That entries are
  then shared out in that order is only tested.
- After a backup is made or restored, the log wants another just when it has a report that the
  backup lacks. It's only tested that the log remembers this through later changes, that the file
  really has those reports, and that the screens ask. So is the rule for older logs.
- Each target's pace comes from its own grant's count and days. It's flagged exactly when it's at
  least one below what's due, and keeping to the weekly rate that's given would reach it.
- Once a grant's final report is sent, each promise is met or missed, and has no weekly rate. Before
  that, none is missed while a day is left.
- Only a report or a change to a grant's terms closes it, apart from Undo and restoring. That the
  page asks before such a change of terms is only tested.
- No screen sends a report, brings in a file with one, erases the log, discards a damaged one or
  clears the example without a yes to a question. That it's the right question is only tested. Apart
  from erasing and discarding, every save goes through the check on sent reports, below. No code
  saves without first waiting for a turn, though that turns keep tabs apart is only tested. Unlike
  the rest, these proofs are about the screens, and rest on Stet's experimental model of a page.

**Checked at run time**

- A saved log or a backup is refused as it's read if an entry is ineligible or lacks its grant or
  nickname, or if the locks don't match the reports. That catches damage, but not a file that's been
  edited to be consistent. A log that can't be read counts as empty, so any backup can replace it.
- Each save but erasing is refused if it would lose a real report, or change one or its entries.
  That covers code that puts another book in the place of this one, which the book's claims don't.
- A file is refused if the log differs from the one that it was looked over with.
- A move is refused if its entries or the question about it differ from those that got the yes.
- A change that brings a sent report is taken back if the browser can't save it. The test for that
  is proved to miss no real report that a real log gains. That the page then takes the change back
  is only tested.

**Only tested**

- That sharing out is any good, and that it ends. On generated histories, no entry is left where a
  move would help one promise and harm none, and a second run moves nothing. On small generated
  books, no two moves would do so either. No finishing grant is short of a target while a later one
  holds a free entry that would bring it nearer, or that would free one from a third grant. Sharing
  out tries single moves and pairs, so it may miss the best arrangement.
- The running totals behind the charts and sharing out, and the list of households. On the same
  histories, they're compared with plain counts.
- That an entry is said to add a household, or to be needed by a finishing grant, just when that's
  so, and that the page keeps up with the date.
- Reading a spreadsheet, the reasons for refusing one, and that a good one isn't refused.
- Which entry a row is, and that bringing a file straight in again changes nothing. Matching is
  compared with trying every way on 3,000 small cases, and bringing in with plain counts on 2,000.
- That the Log's download brings no act in again without a warning. On 300 drawn histories of
  merges, separations, renames and Undo, each download is tried against every later log.
- That a grant covers just the areas that were typed or picked, and that correcting an entry's
  household asks about its area just when it should.
- That 5,000 rows are shown within 10 seconds, and come in within 10 more.
- That a move comes to the same as correcting each entry, on the generated histories, and all that
  the page says of one. A move of 5,000 entries is counted within 10 seconds, and made within 10 more.
- When a grant's schedule makes a report due.
- Which spellings count as the same nickname or area, and guessing duplicates.
- That each form hands the book what was typed, that Undo and restoring ask or refuse when they
  should, and that erasing leaves nothing behind.
- All that's drawn, copied or downloaded, and saving and two tabs at once. The page tests read
  figures back from a small log that was worked out by hand. One uses a log of 5,400 entries.
- That no save is lost to another tab's. In Chromium, three tabs log as fast as they can, and one
  locks a report, logs help or restores a backup while another saves a grant of 5,000 parcels.

## Stet's parts

It uses the look, icons, data_table, dialog, toasts, combobox and uploads. It leaves out extra/undo,
which replaces a value outright and so could take back a sent report, and widgets/tabs, since each
screen has its own address. A grant's areas use a plain combobox, since MultiSelect ends what's
typed at a comma, and takes its first suggestion on Enter. There's no part for charts, so those are
plain SVG. A file's refused and repeated rows are a sentence each, so they're plain lists and not
data tables.
