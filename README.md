# Press Pass and Drying Record

A docket for the operator of a two-color offset press, where one job may go through four times. It leads each pass from plates to wash-up, times each pile's drying, and keeps saying whether enough good sheets remain to finish the order.

It's a web page with no server, written in Stet. **Stet's pages are experimental,** and this one has been tried only in Chromium.

    stet run --watch    # serves the page
    stet test           # runs the tests
    stet prove          # proves the claims
    stet release        # writes the site to site/dist

## Using it

The first visit opens in the middle of a sample shift. Pass 3 of a festival program is running, a failed pull has held 192 sheets in two piles, and the job is short unless enough of them can be saved.

- **Follow the docket.** Its current step has the form that's needed. Zero the press counter for each pile, and enter it with each pull.
- **Tend the piles.** Each has a timer, a rub check and its held sheets. *Gripper and guide* shows how it's turned, and so does loading it.
- **Move the clock** from the top bar. *Next timer* skips to the next pull or the end of a pile's drying. While piles dry, the docket ranks the other jobs for the loaded inks.
- **If the job is short,** *Make it up* issues a pile that starts from pass 1, and *Deliver short* records a smaller order that the customer has agreed to.
- **Correct an entry** with its pencil, and print from *Job record*.
- *Tolerances* are set for each job. *New job* writes a ticket, and *Start over* empties the shop or brings back the samples.

Everything is kept in the browser's storage, which has room for some hundreds of jobs. There's no backup, so print the records that matter.

## The rules

| Rule | Proved | Only tested |
|-|-|-|
| Good, held and spoiled sheets add up to the paper issued. | It holds for every pile and every job, and only an issue changes the paper issued. | That each operation moves the right sheets. A model that follows every sheet checks all but write-offs, which have examples. |
| A pile can go through again exactly when its timer has ended, its rub check has passed and its held sheets are sorted. | If the press can take the pile, loading succeeds exactly then, and no other operation gets an unready pile's sheets into the feeder. Running a pile out restarts its timer and cancels its rub check. Only its own sort releases held sheets, and only its own clean rub, after the timer, passes it. | When the press can take a pile: its plates are hung for that pile's next pass, and no other pile is partway through. The timer's length. |
| A failed pull holds everything printed since the last good one. | A pull fails exactly when a reading is out of tolerance or there's a defect. It then holds all the sheets that no pull has judged, in every pile. A good pull holds and releases nothing. | Keeping count of the unjudged sheets between pulls. |
| Corrections leave the original entry visible on the printable record. | Recording and correcting never change or drop an entry or an earlier correction, and a refusal changes nothing. | That the record and its printout show every version. |

It's also proved that:

- Two jobs are never on the press at once.
- The check before finishing passes only if there are enough good sheets, and every pile that has any is fully printed, dry, rubbed and sorted.
- The inks are put in the units with the fewest washes. Counting a wash is only tested.
- After a turn, the side guide's place is at the same edge of the paper.
- *Start over* runs only after it's been confirmed.

A correction can't make a later entry break a rule. That's checked on every call, by replaying the whole journal.

The forecast of spoilage is only tested, against figures worked out by hand. Given that forecast, it's proved that the make-up covers the order and that a sheet less wouldn't. The order of the docket's steps, the ranking of other jobs, saving, and all that the page draws are only tested.

## What the brief left open

- **What's needed** is the order, its finishing allowance, and for each pass to come, a make-ready and a percentage of the sheets run. Held sheets don't count until they're sorted. A make-up pile is assumed to catch up with the others, and the figure changes if it's left behind.
- **Sheets that have been sorted by hand aren't held again** if the next pull fails too.
- **A pass ends with a pull,** so no sheet leaves it unjudged. A late pull is flagged, but doesn't stop the press.
- **A rub check waits for the timer,** and a smear starts another.
- **A correction takes effect at its entry's place,** and later counts are worked out again. If a later entry would become impossible, the correction is refused and that entry is named. A note or a write-off can still record what happened.
- **A change of tolerances applies from then on,** and is the one entry that can't be corrected. Change them again instead.
- **An ink may run in either unit.** The order in which two inks go down is left to the operator. There are seven inks, each with a fixed target density.
- **The clock's buttons only move it forward.** It stays ahead until *Start over*.
- The pictures of sheets are a stand-in, with a shape for each ink.

## The code

site/src/rules/ has the rules, with no vars or views. Read pile, job, shop and journal, in that order. site/src/pressroom.stet has the page's state, and site/src/views/ has the views, with their styles and page tests beside them.

The page uses Stet's look, data table, dialogs, tabs, menus, toasts, tooltips and icons. The record leaves out the data table's sorting, filters and pages, since they could part a correction from its original.
