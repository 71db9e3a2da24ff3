# Press Pass and Drying Record

This page is a docket for the operator of a two-color offset press, where one job may go through four times. It leads each pass from plates to wash-up, times each pile's drying, and keeps saying whether enough good sheets remain to finish the order. Everything that the operator enters goes on a job record that can be printed.

It's written in Stet, and has no server. **Stet's pages are experimental,** and this one has been tried only in Chromium.

    stet run --watch    # serves the page at http://127.0.0.1:8080
    stet test           # runs the tests
    stet prove          # proves the claims
    stet release        # writes the site to site/dist

The first visit opens in the middle of a sample shift. Pass 3 of a festival program is running, a failed pull has held 192 sheets in two piles, and the job is short unless enough of them can be saved.

## Words used here

- A **pass** is one trip through the press, which prints one or two inks on one side. The press has two **units**, and each holds one ink.
- A **pile** is paper that goes through together, and has a letter. It's **white** until it has had a pass.
- The **make-ready** is the setting up of a pass, which spoils some sheets. The **wash-up** ends the pass and frees the press.
- A **pull** is a sheet that's taken from the press and measured. Sheets that have been printed since the last pull are **unjudged**.
- A sheet is **good**, **held** or **spoiled**. Held sheets are in doubt until a **sort** saves or spoils them. Unjudged sheets count as good.
- A pile leaves the press by a **run-out**, when all of it is printed, or by a **stop** partway.
- A **rub check** tests whether a pile's ink is dry.
- An **entry** is one thing on a job's record. A job is **closed** once it has gone to finishing or been called off, and is **open** until then.
- An **edition** is a version of the rules. New entries are made under the second, and records from earlier builds of the page may have entries of the first.

## A job from ticket to finishing

This example prints 500 sheets in black on both sides. The docket's current step always has the form that's needed.

1. Press *Start over*, choose *With an empty shop*, and confirm. This erases any jobs in the browser.
2. Press *New job*. Give it a title, 500 sheets ordered and 0 extra for finishing. Press *Add a pass*, which adds Black on the back, and save the ticket. The page says that the job takes 632 sheets.
3. Press *Issue the paper*, and issue 1,000 sheets in one pile. The job has 361 sheets to spare.
4. Press *Begin pass 1* and *The plates are hung*, and load pile A. Record a register of 0 mm with 20 sheets used, and then a density of 1.70 with 40 used.
5. Record a pull at a counter of 400, with a register of 0.05 mm and a density of 1.70. It passes. Record another at 500 with a density of 1.50, which is too light. The count is now "840 good + 100 held + 60 spoiled = 1,000 issued".
6. Record a pull at 520 with a density of 1.70. Press *Pile A has run out* and *Start its timer*. Record a last pull with the same readings, and press *End the pass*.
7. Press *Next timer* to skip the 90 minutes of drying. On the pile's card, press *Clean* for its rub check, and then *Sort*, with 90 sheets saved and 10 spoiled. The card says "Ready for pass 2".
8. Begin pass 2 and hang its plates. Press *Turn and load pile A*, and follow the diagram. Record the register and the density as in step 4. Run the pile out, record a last pull that passes, and end the pass.
9. Press *Next timer*, *Clean* and *Send to finishing*. The count is "870 good + 0 held + 130 spoiled = 1,000 issued", and the job went with 370 sheets to spare. *Job record* has every entry, ready to print.

## The rules

### Paper and shortfalls

- Good, held and spoiled sheets always add up to the paper issued.
- A job needs its order, its finishing allowance, and what each pass to come will spoil of the sheets in hand. That's a make-ready and a percentage of the rest. Held sheets don't count until they're sorted.
- If a job is short, *Make it up* issues a pile that starts from pass 1. The page assumes that it will catch up with the other piles, and the figure changes if it's left behind. *Deliver short* records a smaller order that the customer has agreed to.
- A job goes to finishing only if it has enough good sheets, and every pile that has any sheets left is fully printed, judged, dry, rubbed and sorted.
- A closed job takes no new entry but a note.

### Setting up and inks

- Only one job is on the press at a time. Printing starts once its register and its ink readings are within tolerance.
- There are seven inks, each with a fixed target density, and any of them may run in either unit. The order in which two inks go down is left to the operator.
- Each ink stays in the unit that the docket named when its plates were hung, until it's washed out or replaced. No later correction moves it, and a corrected wash-up changes only what was washed out.
- *Tolerances* are set for each job, and a change applies from then on.
- The operator zeroes the press counter for each load, after any make-ready. So the counter that's entered with a pull or a stop leaves out the make-ready.
- Until its first pull, a pile can be put back as unprinted, by a wash-up or by loading another. The form warns of that.

### Pulls and held sheets

- A pull fails if a reading is out of tolerance or there's a defect. A good pull holds and releases nothing.
- A failed pull holds every surviving sheet printed since the last good pull, in every pile, even those that have been sorted. It never reaches back past a wash-up. A pull of the first edition leaves out the sorted ones.
- A pass can't end while any sheets are unjudged. Sorted sheets count as good, and need no further pull.
- A pull with nothing newly printed is refused. A late pull is flagged, but doesn't stop the press.
- If a pile's held sheets date from both sides of the last good pull, a sort saves the newer first and spoils the older first.
- *Hold sheets* is for a fault that's found late, and works on white paper too. It moves good sheets to held, in the order that a write-off takes them, and leaves the timer and rub check alone. It needs an open job, a reason, and from 1 sheet up to the pile's good ones. The pile must be out of the feeder, and have no unjudged sheets.

### Write-offs

- *Write off sheets* spoils good sheets. Of printed ones, it takes first those that no pull could hold, then those sorted since the last good pull, and unjudged ones last.
- A write-off from the pile in the feeder says whether its sheets were printed on this pass. Unprinted ones shorten the run. Printed ones come from the good sheets that a pull has counted, and leave the number still to print alone. The first edition didn't ask, and its write-offs take unprinted ones.
- The kind of any write-off from the feeder can be corrected, but it can't change by accident. A correction, or another tab, might put the pile in the feeder when the kind wasn't asked, or take it out so that the kind is untrue. Either is refused, except that a first-edition write-off needs no kind.
- A pile whose last sheets were spoiled says "Used up", and has no buttons.

### Drying and turning

- A pile is **ready** to go through again exactly when its timer has ended, its rub check has passed and its held sheets are sorted. White paper is ready if it has no held sheets.
- Each pile has its own timer. Its rub check waits for the timer, and a smear starts another.
- While piles dry, the docket ranks the other jobs by how well they suit the inks that are loaded.
- *Gripper and guide* shows how a pile is turned, and so does loading it. A pile is turned only as it's loaded, so a diagram that shows a turn and has no button to load says to wait.
- A pile is turned once for a pass, so one that was turned, loaded and put back is already turned. One that's put back on a pass that needs no turn keeps its usual diagram.

### Stopping a pile partway

- The pile that's printing can be stopped with the button beside its run-out. The form shows what the job would have to spare after a wash-up.
- A stop needs a reason, a counter that's above zero and not below this load's last pull, and at least one sheet left to print. A stop at zero after a pull is refused as below that pull, and one past the end of the pile points to the run-out.
- The printed part keeps the letter, every sheet up to the counter, and all the held and spoiled ones, with any that jammed. It moves on a pass and dries, as after a run-out.
- The **rest** becomes a pile with the next letter, and keeps the passes, timer and rub check that it was loaded with. It's "already turned the right way", even on a pass that needs no turn, and is otherwise like any other pile.
- A stop judges nothing, and leaves the pass on the press.
- A stop's counter, jam and reason can be corrected. Each version of its line counts the rest from the earlier entries as they now stand. A replaced version that would no longer be possible says "the rest" in place of a number.

### Returning paper to stock

- *Return to stock* sends back all or part of a white pile, including the rest of one that was stopped on pass 1. The job must be open, and the pile out of the feeder. The form shows what the job would have to spare.
- Only good sheets go back. Held ones can once a sort has saved them. Spoiled ones stay on the job, and the office doesn't credit them.
- The sheets come off the paper issued, even if that leaves the job short, and no other pile changes.
- If a return takes the last of a pile's sheets, the pile keeps its card and its letter. The card says "Returned to stock", and still shows any that were spoiled.
- A return is one line on the record, and the top of the record gives the total returned, if there's any.

### Corrections

- An entry's pencil corrects it, strikes it out or restores it. Each of those needs a reason and has to change something, and the earlier versions stay on the record with a line through them. Restoring an entry offers the figures that it had when it was struck out.
- A correction takes effect at its entry's place, and later counts are worked out again. If a later entry would become impossible, the correction is refused and that entry is named. A note, a hold or a write-off can still record what happened.
- An entry keeps the edition and the tolerances that it was made under, even when it's corrected.
- A change of tolerances or a move of the clock can't be corrected or struck out, and no entry can be corrected into one. To put tolerances right, change them again.
- No correction changes a pile's letter, so an issue or a stop can't be struck out while there's a later pile.
- If a stop and its load's last pull have the same counter, *Correct both counters* gives them another, from either line. Each gets its own correction with the same reason, and both are accepted or neither. Any other figure in the form, or striking out, is for the form's own entry. Either can still be corrected alone, and a refusal that correcting both would avoid says so.
- A pull can't be corrected to hold sheets that have since gone through again. The refusal points to *Hold sheets*, or to a note if the job is closed. It names just the piles in which the pull would have held sheets, and those split from them on a later pass.
- Striking out a good pull, or lowering its counter, holds nothing itself. If that's refused because a later pull would hold more, the refusal names the piles in which it would.
- If a pile that's named is printing, the refusal says to stop it or run it out first, and to hold the rest that a stop would make. If it's in make-ready, it says to use *Wash up early*.

### The clock

- The buttons in the top bar move the clock forward, and it stays ahead until *Start over*. *Next timer* skips to the next pull or the end of a pile's drying.
- Each move goes on the record of every open job that has a pile drying, with the time that the clock was moved from. That line changes no count, and never blocks another entry's correction.

### Saving

- Everything is kept in the browser's storage, which has room for some hundreds of jobs. There's no backup, so print the records that matter. *Start over* empties the shop or brings back the samples.
- Entries outlast a crash of the browser. The exception is a record from an earlier build that fills over half of the storage, since it can't be moved to the area that does that.
- If a change can't be saved, the page says so until a save works, and asks before it's left.
- A saved record that can't be read is set aside, even through *Start over*. The page offers it for download until it's discarded.
- A form for tolerances, a ticket or a correction is refused if another tab has changed that since it was opened.

## Limits

At the press:

- The docket chooses each ink's unit, and the operator can't.
- A ticket can't be edited once its job has an entry.
- A pile that was printed with no pull, and put back past the warning, can be returned as white.
- A closed job's entries, including returns, can still be corrected.
- The advice for a late fault may name a pile that's used up.
- "Needed" counts spoilage only on the sheets in hand. So the sample job Seed packets, with no paper, shows 2,520 needed and takes 2,693.
- If another job has piles ready for two passes, the earlier is suggested, even if the later suits the loaded inks.
- A number out of range gets only "This isn't valid.", and one issue takes at most 500,000 sheets.
- The pictures of sheets are a stand-in, with a shape for each ink.

With the clock:

- The device's clock is trusted. A run-out entered while it's two hours slow is dry once it's put right, and only the rub check then stops the pile.
- Changing the minutes between pulls moves the running pull timer.
- A move of the clock isn't recorded on a job that's called off, even if it's later reopened.

With saving:

- A record that has been set aside, or downloaded, can't be loaded back. An unreadable one that fills over half of the storage stops all saving.
- A tab that failed to save stays out of date and unsaved once another tab saves.
- A half-typed form is lost on a reload, or on going to another job.
- There's no going back to an earlier build, so reload any tab that still has one. It may not find the record, and can't read one with a kind of entry that it doesn't know, such as a stop, a return or plates that name their units. If a build from before *Hold sheets* saves a record, every pull in it goes back to the first edition.
- Plates that an earlier build saved don't say which units their inks went into, so the page works that out from the wash-ups before them. Correcting one of those can move such an ink to the other unit, or bring it back after it was washed out. Check *Inks on the press* afterward.

## What's proved

A proof covers every input, where a test tries only some. Three things apply to all of the proofs.

- They take the operator's counts and readings as true. A sheet counts as printed only once a pull, a run-out or a stop reports it.
- They're about the entries as they stand, after any corrections. So a correction can release held sheets, change the paper issued or returned, or change a closed job.
- They stop short of the page itself, and don't cover an action that ends in an internal error (a panic).

The first four headings are the rules of the brief, SPEC.md.

**The sheets add up to the paper issued.**

- That holds for every pile and every job.
- Only an issue or a return changes the paper issued, and only a return changes the total returned, each by just its sheets.
- Each entry moves just the sheets that the rules above say, and a refused one moves none. That includes how a stop divides a pile, which kind of sheets a write-off takes from the feeder, and that a return takes only good white sheets.
- A stop, a return or a hold is accepted exactly when its rule allows it.

**A pile can go through again exactly when it's ready.**

- On a free press, an open job's pass can begin exactly when a ready pile has that pass next. Once the plates are hung, the pile can be loaded unless another is partway through.
- No sheet gets into the feeder from a pile that isn't ready.
- Only a pile's own run-out or stop moves it on by a pass, and it then needs a new rub check. A stop credits the pass to just the sheets up to its counter.
- Only a pile's own run-out, stop or smear starts its timer, which runs for the time in the job's tolerances.
- Only its own clean rub, after the timer has ended, passes its rub check. Only its own sort releases its held sheets.

**A failed pull holds everything printed since the last good one.**

- A pull has a density for each ink of its pass. It passes or fails, and holds sheets, exactly as the rules above say for its edition. A stop puts no sheet beyond its reach.
- Every printed sheet is judged by a pull, or written off, before the wash-up and before it goes through again.
- Sorts, write-offs and holds take sheets in the order given above.

**Corrections leave the original entry on the record.**

- No entry or correction alters or drops an earlier one, or changes the ticket or the edition that it was made under. A refused one changes nothing.
- A job's record has a line for each entry and each correction, in order, with its time, any reason and the tolerances that applied to the entry. All but an entry's latest line are marked as replaced.
- The counts and timers come from the latest version of each entry, taken at the original's place and time.
- An entry is accepted exactly when every entry, in every job, would still obey the rules. That's checked each time, by going through them all again. So is a correction, which must also give a reason, change something, and leave changes of tolerances and moves of the clock alone.
- Both counters can be corrected exactly when their rule allows it. Each of the two entries then gains one correction, the other entry's changes only its counter, and no third entry changes.

**These are proved too.**

- Two jobs are never on the press at once, an entry changes no job but its own, and no new entry changes a closed job.
- No job starts printing, or goes to finishing, unless its rule allows it.
- The units that are chosen for a pass's inks need the fewest washes, and plates name just their pass's inks.
- Each unit has the ink that the last plates to use it named, or is clean if it's been washed since, whatever is corrected before them. This leaves out plates that an earlier build saved.
- A pile is to be turned exactly when its side changes and it isn't already turned. The side guide then meets the same edge of the paper, and only a tumble changes the gripper edge.
- A pile counts as already turned once it's loaded for a change of side, or left over by a stop, until it has had that pass.
- The line for a move of the clock changes nothing, and is never refused.
- *Start over* and *Discard* run only after a confirmation. The compiler also checks that only the parts listed in app.stet save anything.

## What's only tested

- The forms record what was typed, at the shop clock's time and under the second edition. It's then saved, and the screen and the printout show it.
- Each line of the record has the right words, figures and number, and says "passed" or "failed" rightly.
- The forecast matches figures worked out by hand, for the spoilage to come, for what a stop or a return would leave to spare, and for the make-up. The search for the make-up is proved, but it uses its own sum of the spare sheets, which isn't proved to match the page's.
- Other fair entries are accepted, such as a write-off, a pull, a rub check that's due, or sending a job to finishing.
- The docket shows the right step, says when a pull is due, counts the washes and ranks the other jobs.
- Plates are saved with the units that the docket named, and restored with the same ones.
- The page's advice is right about when to zero the counter, when to turn a pile, which piles to hold for a late fault, and whether both counters could be corrected.
- A correction keeps each pile's letter, and a restored entry is offered the right figures.
- A move of the clock goes on the record of each open job with a pile drying, and no other.
- A saved record is checked against the rules each time that it's read.

Two kinds of test cover much of that.

- A slow model follows every sheet, and decides for itself what's refused, held and ready. It's compared with random work (rules/sheet_model.tests), and with two jobs whose entries of both editions are corrected at random (record.tests). The advice for a late fault is followed through on such work too (advice.tests).
- Fixed saved records of each edition are opened in the page, and their lines are read back (old_records.tests). Saved entries are judged again at each visit, so this fails if a change to a rule, a saved layout, an ink's target or a usual tolerance would rejudge or refuse one. Don't edit a record to match. Give such a change a new edition (rules/edition.stet), and add a record for it.

## The code

The code is in site/src.

- rules/ has the rules, with no vars or views. Read pile, job, shop and journal, in that order. guarantees.stet sets out the claims about a job under the brief's rules, and effects.stet has the definitions that they use.
- pressroom.stet has the page's state, safekeeping.stet says where it's kept, record.stet makes a job's record, and advice.stet explains a refused correction.
- views/ has the views, with their styles and page tests beside them. The page tests share the steps in steps.tests, and app.tests runs the example above.

test/killed_browser.py kills a real Chromium to check that an entry outlasts it, and runs with `stet test --scripts`.

The page uses Stet's look, data table, dialogs, tabs, menus, toasts, tooltips and icons. The record leaves out the data table's sorting, filters and pages, since they could part a correction from its original.
