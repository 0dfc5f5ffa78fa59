# Reviews

## January 9, 2027, of e63bda6

I read the code and drove the built site in Chromium, with the clock at March 1, 2027. I tried
moves (twice, around a sent report, on a phone, and while another tab merged or reported), merging
and separating between reports, about 20 odd or damaged spreadsheets, the Log's own download with
odd names, odd targets and years, two time zones, full storage with two tabs, and restoring,
erasing and a log that was cut short. Sharing out got 20,000 small books whose targets could all be
met. With 12,000 entries for 1,500 households, the slowest step was adding a grant that took 6,000
of them, at 10 seconds. No claim was broken, and nothing panicked.

### Bugs, worst first

**1. A grant's form swaps the area that's typed for another that contains it.**

- Input: bring in these rows. Add a grant, Parish, from January 1, 2027. Under Areas, type `Mill`
  and press Enter, as the form says to. Save it.

      Day,Household,Help,Area
      2027-02-01,Ann,parcel,East Mill
      2027-02-02,Bo,parcel,Mill

- Right answer: Parish covers Mill, so it counts Bo's parcel and not Ann's. README.md says that an
  area that's typed exactly is kept, and SPEC.md that no help is claimed where it's ineligible.
- What it did: Parish covers East Mill, as its chip and card then read. Ann's parcel counts toward
  it, and Bo's reads "Not eligible". Once a report has Ann's parcel, changing the area to Mill is
  refused: "That would change a report that has already been sent."
- Likewise, a new `Zone 1` became Zone 12, a new `Mill` became Millbrook, and `st. johns` became
  Castle St. John's though the log had St John's. With Tab in place of Enter, `Zone 1` was kept.

**2. After a household is separated, the Log's own download brings its help in a second time.**

- Input: add Parish, for any area in 2027, with 2 parcels promised. Bring in the rows below. Merge
  Cy into Ann, and choose **Download these rows** on Log. Separate Cy, and send Parish's report.
  Add County, for any area from January 1, 2027. Bring in the download, unedited, and send County's
  report.

      Day,Household,Help,Area
      2027-01-05,Ann,parcel,Quay
      2027-01-12,Cy,parcel,Quay

- Right answer: both rows are already logged, and County has no parcels. README.md says that the
  download works, and that a row stops matching when its entry's nickname, day or kind is changed.
  None was. SPEC.md says that no act is claimed under two grants.
- What it did: it said "1 row is already logged and 1 is new", with no new nickname and no warning
  of a repeat. The parcel of January 12 ended up locked twice, as Cy's to Parish and as Ann's to
  County.

### For the owner to decide

README.md or the ticket allows each of these, or is silent. I saw each one, and each could hurt.

1. **Renaming a household lets a spreadsheet claim its help twice.** Bring in bug 2's rows, report
   them to Parish, rename Ann to Annie, add County, and bring the same file in again. Ann's parcel
   comes in as new, and County's report has it, with "None of this help is claimed under another
   grant". The only hint is "1 new nickname: Ann". Should a household remember its old nicknames?
2. **Late help from before a move takes the new area.** In the ticket's case 1, go on to log a
   parcel for Ann on January 2, three days before she moved. The form brings Mill, and County counts
   it, though she lived in Quay. Should the form bring her area on that day, or warn?
3. **Correcting a nickname can lose "We helped them before this log began".** Log Cyril with it
   ticked, and then correct that entry's nickname to Cy, who's in the log without it. The household
   now counts as new, and nothing says so. Merging the two would keep it returning.
4. **Sharing out can miss a target that could be met.** Two grants run from September 2, 2026 to
   March 20, 2027. Parish promises 1 household and 1 parcel, and County 2 households. Bring in a
   parcel for Ann, a parcel for Cy and a visit to Ann, in that order. County gets 1 of 2, though
   giving Parish just Ann's parcel meets every target. Of the 20,000 books, 19 missed one.
5. **A tab that couldn't save can be stuck with its entries.** Fill the storage, log help in one
   tab, free the storage, and send a report from another. The first tab then saves nothing more,
   under its usual warning. Its backup says "Reload, and download another", and reloading loses all
   that it logged.
6. **Restoring an older backup after erasing unlocks what was reported since.** The page does warn.
7. **A grant's form splits an area at a comma.** `Mill, East` becomes Mill and East, so help that's
   logged in "Mill, East" isn't eligible.
8. **Separating doesn't always take back a merge.** Merge Cy into Bo and Bo into Ann, and then
   separate Bo. Cy stays with Ann, though nobody said that they're one household.

## January 9, 2027, of b56b68a (second review)

The code is as it was for the review above, so its findings stand, and I looked elsewhere. I read
the code and drove the built site in Chromium, with the clock at March 1, 2027. I tried two tabs
saving at once, a frozen tab, going Back to a stale page, and killing the browser after a report and
reopening it on a later day, in up to three tabs. I also tried losing the host midway, double
clicks, odd addresses, ten files with stray quotes or odd characters, each download but the
template and the damaged log, what erasing leaves, and the example on seven dates. Files of 5,000
rows with 5,000 households, 1,500 areas or a single occasion each came in within 12 seconds, summary
included. Nothing panicked, and every crash gave the report back. I didn't try another browser.

### Bug

**1. A slow change in one tab wipes out what another saves meanwhile, even a sent report.**

- Input: add Parish, for any area in 2027, with no targets. Bring in 5,000 parcels, where row `i` is
  for `Home {i % 400}` in Mill, `i % 59` days after January 1. Open Parish's draft report in a second
  tab. In the first, add County, for any area from January 1, 2027, with 5,000 parcels promised.
  **Save grant** takes about 2 seconds. During those, go to the second tab and lock Parish's report.
  Then send County's.
- Right answer: either Parish's report stands and County has no parcels, or it's refused as out of
  date. SPEC.md says that entries in a sent report are never reassigned. README.md says that a save
  is refused if it would lose a report, and allows a loss only "if two tabs save within a few
  milliseconds". These saves were about half a second apart.
- What it did: the second tab showed "Ready for the funder", with 5,000 parcels. Then the first said
  "5,000 unreported entries shifted to another grant", and the second "There's no such report."
  Neither warned. County's report claimed the same 5,000 parcels. That happened in all four tries.
- With 10,000 parcels, and as many promised, saving takes 8 seconds. I locked Parish's report after
  5, and had downloaded it before it vanished.
- Logging is lost in the same way, though its tab goes on saying "Logged a food parcel for Zed". The
  slow change can also be a spreadsheet: 5,000 rows for 5,000 households took 6 seconds after the
  yes, and wiped out a parcel that was logged 2 seconds in.

### For the owner to decide

README.md allows each of these, or is silent. I saw each one.

1. **Correcting an entry to the right household keeps the wrong one's area.** Ann lives in Quay and
   Bo in Mill. Log a parcel for Ann by mistake, so that the form brings Quay, and then correct its
   household to Bo. It stays in Quay and counts toward a grant for Quay alone. The form then brings
   Quay for Bo's next help too. Should it point out that his area differs?
2. **A move can hide a likely duplicate.** Ginger cat and Ginger kat are both in Quay, and a draft
   warns of duplicates. Say that Ginger cat moved to Mill. The suggestion and the warning both go,
   and the draft counts 2 households. Should households that once shared an area be compared?
3. **A merge can show that one act was claimed twice, and nothing says to tell a funder.** Ann's
   parcel of January 5 is reported to Parish, and Mrs B's of that day to County. Merging them says
   "delete the extra entry", though both are locked. Reports then shows nothing amiss.
4. **The example's backup can replace a real log that has no report.** Its file is named like any
   other, and "Replace this log?" gives only counts. That it's the example, and when it was made,
   show only afterward, when there's no Undo. Should the question give both?
5. **"We helped them before this log began" outlasts a wrong merge.** Merge Bo into Ann, tick it for
   Ann, and separate Bo. Bo is now returning too, and nothing says so.
6. **Ditto marks in a hand-typed file can drop a row.** If two rows running each have a bare `"` as
   their Note, the second row becomes the first one's note. That's valid CSV, and the only sign is
   the summary's count. Should a note that reads like a row be questioned?
7. **The downloaded spreadsheets have no byte-order mark.** `stet doc csv.Writer.for_people` says
   that Excel then garbles letters like those in Fondation Léa or St John’s, and the report's goes
   to a funder. I saw the bytes, but had no Excel to try.
