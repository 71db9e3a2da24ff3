# Press Pass and Drying Record

A docket for the operator of a two-color offset press, where one job may go through four times. It leads each pass from plates to wash-up, times each pile's drying, and keeps saying whether enough good sheets remain to finish the order.

It's a web page with no server, written in Stet. **Stet's pages are experimental,** and this one has been tried only in Chromium.

    stet run --watch    # serves the page
    stet test           # runs the tests
    stet prove          # proves the claims
    stet release        # writes the site to site/dist

## Using it

The first visit opens in the middle of a sample shift. Pass 3 of a festival program is running, a failed pull has held 192 sheets in two piles, and the job is short unless enough of them can be saved.

- **Follow the docket.** Its current step has the form that's needed. It says to zero the press counter for each load, after any make-ready and before printing. So the counter that's entered with a pull or a stop leaves out the make-ready.
- **Stop a pile partway** with the button beside its run-out. The form shows what the job would have to spare after a wash-up, and the unprinted rest becomes a new pile.
- **Tend the piles.** Each has a timer, a rub check and its held sheets. *Hold sheets* is for a fault that's found late. *Gripper and guide* shows how it's turned, and so does loading it. A pile is turned only as it's loaded, so a diagram that shows a turn and has no button to load says to wait.
- **Send unused paper back** with *Return to stock* on a white pile. The form shows what the job would have to spare.
- **Move the clock** from the top bar. *Next timer* skips to the next pull or the end of a pile's drying. While piles dry, the docket ranks the other jobs for the loaded inks.
- **If the job is short,** *Make it up* issues a pile that starts from pass 1, and *Deliver short* records a smaller order that the customer has agreed to.
- **Correct an entry** with its pencil, and print from *Job record*. If a misread counter went on both a pull and a stop, tick *Correct both counters*.
- *Tolerances* are set for each job. *New job* writes a ticket, and *Start over* empties the shop or brings back the samples.

Everything is kept in the browser's storage, which has room for some hundreds of jobs. There's no backup, so print the records that matter.

- Entries outlast a crash of the browser. The exception is a record from an earlier build that fills over half of the storage, since it can't be moved to the area that does that. An earlier build can't find a record that has been moved.
- If a change can't be saved, the page says so until a save works, and asks before it's left.
- A record that can't be read is set aside, even through *Start over*. The page offers it for download until it's discarded.
- A form for tolerances, a ticket or a correction is refused if another tab has changed that since it was opened.

## Limits

- **The device's clock is trusted.** A run-out entered while it's two hours slow is dry once it's put right, and only the rub check then stops the pile.
- **"Needed" counts spoilage only on the sheets in hand.** So Seed packets, with no paper, shows 2,520 needed and takes 2,693.
- **If another job has piles ready for two passes, the earlier is suggested,** even if the later suits the loaded inks.
- **There's no going back to an earlier build,** so reload any tab that still has one. Such a build can't read a record with a kind of entry that it doesn't know, such as a stop, a return or plates that name their units. If one from before *Hold sheets* saves any other, every pull in it goes back to the old rule.
- **Plates that were saved by an earlier build don't say which units their inks went into.** The page works that out from the wash-ups before them, so correcting one of those can still move such an ink to the other unit, or bring it back after it was washed out. Check *Inks on the press* after such a correction.
- A record that has been set aside can't be loaded back. An unreadable one that fills over half of the storage stops all saving.
- A tab that failed to save stays out of date and unsaved once another tab saves.
- A pile that was printed with no pull, and put back past the warning, can be returned as white.
- Changing the minutes between pulls moves the running pull timer.
- A move of the clock isn't recorded on a job that's called off, even if it's later reopened.
- A closed job's entries, including returns, can still be corrected.
- The docket chooses each ink's unit, and the operator can't.
- A ticket can't be edited once its job has an entry.
- A number out of range gets only "This isn't valid.", and one issue takes at most 500,000 sheets.
- The advice for a late fault may name a pile that's used up.
- **A half-typed form is lost** on a reload, or on going to another job.

## The rules

The brief's four rules come first, each with the parts of it that are proved. Three things apply to every proof:

- **The operator's counts and readings are taken as true.** A sheet counts as printed only once a pull, a run-out or a stop reports it.
- **The rules are about the entries as they stand, after any corrections.** So a correction can release held sheets, change the paper issued or returned, or change a closed job.
- **The proofs stop short of the page.** It's only tested that the forms record what was typed, at the shop clock's time, that it's saved, and that the screen and the printout show it. Nor do the proofs cover an action that ends in an internal error (a panic).

### Good, held and spoiled sheets add up to the paper issued

It's proved that:

- They add up for every pile and every job.
- Only an issue or a return changes the paper issued, and only a return changes the total returned, each by just its sheets.
- Each entry moves just the sheets that it should, and a refused one moves none.
- A write-off from the pile in the feeder takes just the kind of sheets that it names, printed or unprinted.
- A stop divides its pile's paper in two, and spoils only the jam.
- A return is accepted exactly when its job is open, its pile has had no pass and isn't in the feeder, and it takes from 1 sheet up to the pile's good ones. It takes no held or spoiled sheet, and changes no other pile.
- A stop, or *Hold sheets*, is accepted exactly when its rule under "What the owner has settled" allows it.

### A pile can go through again exactly when its timer has ended, its rub check has passed and its held sheets are sorted

Such a pile is *ready*, and so is white paper with no held sheets. It's proved that:

- On a free press, an open job's pass can begin exactly when a ready pile has that pass next. Once the plates are hung, the pile can be loaded unless another is partway through.
- No sheet gets into the feeder from a pile that isn't ready.
- Only a pile's own run-out or stop moves it on by a pass, and it then needs a new rub check. A stop credits the pass to just the sheets up to its counter. The rest keep their passes, timer and rub check.
- Only a pile's own run-out, stop or smear starts its timer, which runs for the time in the job's tolerances.
- Only its own clean rub, after the timer has ended, passes its rub check. Only its own sort releases its held sheets.

### A failed pull holds everything printed since the last good one

It's proved that:

- A pull has a density for each ink of its pass, and fails exactly when a reading is out of tolerance or there's a defect.
- A failed pull holds every surviving sheet printed since the last good pull or wash-up, in every pile, and no others. A stop puts no sheet beyond its reach.
- Under today's rule, that includes sheets that have been sorted. A pull that was saved under the old rule leaves those out.
- A good pull holds and releases nothing.
- Every printed sheet is judged by a pull, or written off, before the wash-up and before it goes through again.
- Sorts, write-offs and holds take sheets in the order given under "What the owner has settled".

That a new pull gets today's rule, and not the old one, is only tested.

### Corrections leave the original entry visible on the printable record

It's proved that:

- No entry or correction alters or drops an earlier one, or changes the ticket or the rules that it was made under. A refused one changes nothing.
- A job's record has a line for each entry and each correction, in order, with its time and any reason. All but an entry's latest line are marked as replaced.
- Each line is given the tolerances that applied when its entry was made.
- The counts and timers come from the latest version of each entry, taken at the original's place and time.
- An entry or a correction is accepted exactly when every entry, in every job, would still obey the rules. That's checked each time, by going through them all again. A correction must also give a reason and change something, and can't touch a change of tolerances or a move of the clock.
- Two counters can be corrected at once exactly when they're a stop's and its load's last pull's, they're the same, another counter and a reason are given, and every entry would still obey the rules. Each of the two then gains one correction, with the same time and reason, and the other entry's changes only its counter. No third entry changes.

What a line says is only tested. That includes its figures, its number, and whether it says "passed" or "failed".

### Other things that are proved

- Two jobs are never on the press at once, and an entry changes no job but its own.
- Printing starts only after the register and the ink readings have passed.
- A job goes to finishing only if it has enough good sheets, and every pile that has any left is fully printed, judged, dry, rubbed and sorted.
- No new entry changes a closed job.
- The units that are chosen for a pass's inks need the fewest washes. Counting the washes is only tested.
- Each unit has the ink that the last plates to use it named, or is clean if it's been washed since, whatever is corrected before them. Plates name just their pass's inks. This leaves out plates that an earlier build saved (see "Limits"). That plates are saved with the units that the docket named, and restored with the same ones, is only tested.
- A pile is to be turned exactly when its side changes and it isn't already turned. The side guide then meets the same edge of the paper, and only a tumble changes the gripper edge.
- A pile counts as already turned once it's loaded for a change of side, or left over by a stop, until it has had that pass.
- The line for a move of the clock changes nothing, and is never refused. That it goes on the record of each open job with a pile drying, and no other, is only tested.
- *Start over* and *Discard* run only after a confirmation. The compiler also checks that only the parts listed in app.stet save anything.

### Other things that are only tested

- **The forecast,** against figures worked out by hand: the spoilage to come, what a stop or a return would leave to spare, and that the make-up covers the order. The search for the make-up is proved, but it uses its own sum of the spare sheets, which isn't proved to match the page's.
- That other fair entries are accepted, such as a write-off, a pull, a rub check that's due, or sending a job to finishing.
- Which step the docket shows, when a pull is due, and the ranking of other jobs.
- What the page advises: when to zero the counter, when to turn a pile, which piles to hold for a late fault, and that both counters could be corrected. The advice for a late fault is followed through on random work (advice.tests).
- That a correction keeps each pile's letter, and which figures a restored entry is offered.
- That a saved record is checked against the rules each time that it's read.

Two kinds of test cover much of what the proofs leave. An *edition* is a version of the rules, and each entry keeps the one that it was made under.

- **A model that follows every sheet** decides for itself what's refused, held and ready. It's compared with random work that has stops, returns, write-offs, holds, make-up piles and changed tolerances (rules/sheet_model.tests), and with two jobs and their records as entries of both editions are corrected, struck out and restored, and misread counters are put right (record.tests).
- **Fixed saved records** of each edition are opened in the page, and their lines are read back (old_records.tests). Saved entries are judged again at each visit, so this fails if an ink's target or a usual tolerance is changed, or if a new rule or layout would rejudge or refuse one. Don't edit a record to match. Give such a change a new edition (rules/edition.stet), and add a record for it.

## What the owner has settled

- **A failed pull holds every surviving sheet printed since the last good pull,** in every pile, sorted or not. It never reaches back past a wash-up.
- **Sorted sheets count as good,** and need no further pull before a wash-up. A pull with nothing newly printed is refused.
- **A sort saves the newer sheets first and spoils the older first,** when a pile's held sheets date from both sides of the last good pull.
- **A write-off of printed sheets** takes first those that no pull could hold, then those sorted since the last good pull, and unjudged ones last.
- **A write-off from the pile in the feeder says whether its sheets were printed on this pass.** Unprinted ones shorten the run. Printed ones come from the good sheets that a pull has counted, and leave the number still to print alone. A correction can change the kind.
- ***Hold sheets* moves good sheets to held,** in a write-off's order, and leaves the timer and rub check alone. It needs an open job, a reason and from 1 sheet up to the pile's good ones, and is refused for a pile that has unjudged sheets. It isn't offered for the pile in the feeder, nor suggested on a closed job.
- **A refused correction that points to *Hold sheets* names the piles to hold.** They're those in which the pull would have held sheets, and those split from one of them on a later pass, and no others. If one is printing, it says to stop it or run it out first, and to hold the rest that a stop would make. If one is in make-ready, it says to use *Wash up early*.
- **A stop splits the pile that's printing.** The printed part keeps the letter, every sheet up to the counter, and all the held and spoiled ones, with the jam. It moves on a pass and dries, as after a run-out. The rest takes the next letter, keeps the timer and rub check that it was loaded with, and is then like any other pile.
- **A stop judges nothing,** and leaves the pass on the press. It needs a reason, a counter that's above zero and not below this load's last pull, and at least one sheet left to print.
- **A stop's counter, jam and reason can be corrected,** and it can be struck out and restored. No correction changes a pile's letter, so a stop can't be struck out while there's a later pile.
- **If a stop and its load's last pull have the same counter, both counters can be corrected at once,** from either line. Each entry gets its own correction, with the same reason. Both are accepted or neither, and later entries must still be possible. Either can still be corrected alone, and a refusal that correcting both would avoid says so.
- **A stop at zero after a pull is refused as below that pull,** since the pile can no longer be put back. One past the end of the pile points to the run-out.
- **Each version of a stop's line counts its new pile from the earlier entries as they now stand.** A superseded version that would no longer be possible says "the rest" in place of a number.
- **The rest is "already turned the right way" even on a pass that needs no turn.** A pile that's put back on such a pass keeps its usual diagram.
- **A pile is turned once for a pass.** The rest of a stopped pile is already turned, and so is a pile that was turned, loaded and put back unprinted.
- **A pile that hasn't had a pass can go back to stock,** in whole or in part, if its job is open and it isn't in the feeder. That includes the rest of a pile stopped on pass 1. The sheets come off the paper issued, even if that leaves the job short, and no other pile changes. A pile that has all gone back keeps its card and its letter.
- **Only good sheets go back to stock.** Held ones can once a sort has saved them. Spoiled ones stay on the job, and the office doesn't credit them.
- **A card says "Returned to stock" if a return took the last of its sheets,** and still shows any that were spoiled. If the last were spoiled, it says "Used up".
- **Restoring an entry offers the figures that it had when it was struck out,** and not the original's.
- **A return is one line on the record,** and can be corrected, struck out and restored. The top of the record gives the total returned, if there's any.
- **Each ink stays in the unit that the docket named when its plates were hung,** whatever is corrected afterward. A corrected wash-up changes only what was washed out.
- **Each move of the clock goes on the record** of every open job that has a pile drying as it's made. That line changes no count, can't be corrected or struck out, and never blocks another entry's correction.
- **Saved entries keep the rules that they were made under,** even when corrected. So a pull that was saved before sorted sheets were held again still doesn't hold them. Any later change of rule or ink target must leave saved entries alone too.

## What the brief left open

- **What's needed** is the order, its finishing allowance, and what each pass to come will spoil of the sheets in hand: a make-ready and a percentage of the rest. Held sheets don't count until they're sorted. A make-up pile is assumed to catch up with the others, and the figure changes if it's left behind.
- **A pass ends with a pull,** so no sheet leaves it unjudged. A late pull is flagged, but doesn't stop the press.
- **Until its first pull, a pile can leave the feeder as unprinted,** by a wash-up or by loading another. The form warns of that.
- **A write-off can't change its kind by accident.** If a correction, or another tab, would put a new write-off's pile in the feeder without the kind having been asked, or take it out so that the kind named is untrue, that's refused. One that was saved before the form asked still takes unprinted sheets, and can be corrected to either kind.
- **White paper can be held by hand too.** A pile that's used up has no buttons.
- **A rub check waits for the timer,** and a smear starts another.
- **A correction takes effect at its entry's place,** and later counts are worked out again. If a later entry would become impossible, the correction is refused and that entry is named. A note, a hold or a write-off can still record what happened.
- **A good pull that's struck out, or has its counter lowered, holds nothing itself.** If that's refused because a later pull would hold more, the advice names the piles in which it would.
- ***Correct both counters* changes only the counter of the other entry,** and needs a different counter. Any other figure in the form, or striking out, is for the form's own entry.
- **A change of tolerances applies from then on,** and can't be corrected. Change them again instead. Nor can another entry be corrected into one.
- **An ink may run in either unit.** The order in which two inks go down is left to the operator. There are seven inks, each with a fixed target density.
- **The clock's buttons only move it forward.** It stays ahead until *Start over*. A move's line has the time that the clock was moved from.
- The pictures of sheets are a stand-in, with a shape for each ink.

## The code

site/src/rules/ has the rules, with no vars or views. Read pile, job, shop and journal, in that order. effects.stet says what each operation is proved to do. site/src/pressroom.stet has the page's state, safekeeping.stet says where it's kept, advice.stet explains a refused correction, and site/src/views/ has the views, with their styles and page tests beside them. test/killed_browser.py kills a real Chromium, and runs with `stet test --scripts`.

The page uses Stet's look, data table, dialogs, tabs, menus, toasts, tooltips and icons. The record leaves out the data table's sorting, filters and pages, since they could part a correction from its original.
