# Reviews

## 2027-01-08, of ddde72c

**No bug found.** I read the rules and the views, and tried the built page in Chromium:

- Returns, stops and pulls at their edges, with corrections, strike-outs and restores, on open and closed jobs. Numbers such as `1,000`, `0,05` and `0.104`, and notes with markup, emoji and right-to-left text.
- About 4,000 random steps across two tabs, with forms left open. The cards, the totals, the record, the total returned and the return form's figure always agreed, and nothing panicked.
- Double clicks through a whole job at three screen widths, a browser killed twice, full storage, a record cut short, and the build from before returns.
- A job with 50 piles of 1,000,000 and 3,055 entries: its record opens in 3 s, and prints as 75 pages. A shop of 900 jobs opens in under a second.

### For the owner to decide

Each of these was seen. Most are limits that README.md names, and none breaks a stated rule. Unless it says otherwise, the job is for 500 sheets in two passes, and pile A has 1,000.

1. **One visit to an earlier build can take the whole shop out of use.** Record a return, open the build from before returns, and press *+10 min*. The record is set aside. Today's build then shows the sample jobs, and offers only *Download* and *Discard*, though it could read that record. An old tab that was already open did no harm. Should a record that's set aside be loadable?
2. **Printed paper can be credited as white, if no pull has counted it.** Print A for 10 minutes, choose *Wash up early*, and go past its warning. All 1,000 can then go back to stock, and the return's form says nothing of the pile's time in the feeder. Should it?
3. **A misread counter at a stop can't be corrected directly after the wash-up.** Pull at 800, stop at 800 and wash up. Correcting the pull to 850 is refused, with advice to correct the stop first. Correcting the stop to 850 is refused too, for want of a closing pull. 750 is refused for both as well. The wash-up has to be struck out first, which later work on the press prevents. Should the two be correctable together?
4. **A late fault's advice leaves out the rest of a stopped pile.** Stop A at 600 on pass 2, and load its rest, B. Correct pass 1's pull to a failure. The refusal says to use *Hold sheets* on "the pile". It doesn't mention B, which is in the feeder with 400 of the doubtful sheets.
5. **That advice can't be followed during make-ready.** It says to stop the pile or run it out, and neither button is there. *Wash up early* is what frees it.
6. **Changing the minutes between pulls moves the pull timer that's running.** Going from 10 to 60 turned "A pull is 10 min overdue" into "Next pull in 39:59". That may be wanted, but the form says that it leaves "timers that are running, as they are".
7. **A tab that once failed to save stops saving for good if another tab then saves.** Fill the storage and record a pull, then make room and record a failed pull at 400 in a second tab. The first tab goes on taking entries, and shows 0 held where the saved record has 400. It warns that nothing is saved, but still blames full storage, and doesn't say that it's out of date.
8. **An unreadable record that fills over half of the storage stops all saving,** even after *Start over*. It can be downloaded, but there's no *Discard*.
9. **Drying can be cut short with no line on the record.** Call off a job whose pile is drying, press *+1 hour* twice, and strike out the call-off. The timer has ended, and no move of the clock is shown. A run-out entered while the device's clock is two hours slow is also dry once the clock is put right. The rub check is still needed in both cases.
10. **A closed job's return can still be corrected.** On a job that was called off, a return of 300 was corrected to 900, and the total that the office credits changed with it. The original line stays on the record.

I also tried the limits on "needed" and on which pass of another job is suggested, and a return from a pile with spoiled sheets, which is README.md's open question. They behave as it says.

## 2027-01-08, of 4afc8a8

**One bug found.** I looked where the review above didn't, with the built page in Chromium.

### Bug: correcting an earlier wash-up brings back an ink that was washed out

**Input.** Start over with an empty shop, and write two jobs of 500 sheets, each with a pile of 1,000. *Flyer* has one pass, in Green. *Notice* has Black on the front and then Green on the back. On *Notice*:

1. Print pass 1, with Black in unit 1. End the pass with neither unit ticked (entry 9, "inks left in").
2. Dry and rub the pile, and print pass 2. The docket says "Unit 2: ink up with Green". End the pass with *Wash unit 2* ticked. The sidebar rightly shows Black in unit 1, and unit 2 clean.
3. Correct entry 9 to *Wash unit 1*, as an operator would who had forgotten to tick it.

**The right answer** is that both units are clean, or else that the correction is refused. Green went into unit 2, as the docket said, and the record shows that unit 2 was then washed. The correction says only that the Black was washed out. README.md has inks stay in their units "until they're washed out or replaced", and SPEC.md has the operator see which job suits "the inks already loaded".

**What the page did.** It took the correction with no warning, and showed **Green in unit 1**, where it had never been, also after a reload. It marked *Flyer* "Best fit", with "Green loaded, nothing to wash". *Flyer*'s docket then said "Unit 1: Green is already in. Hang its plate", for a unit with no ink. If the correction is made while pass 2 is printing, Green jumps from unit 2 to unit 1. No count of sheets changes.

### What else I tried, and found sound

- Four-pass jobs in two orders of sides, turned sideways and tumbled. The diagrams and their words were right at each pass. Given just the paper that the page asked for, and just the spoilage allowed, each job finished with 0 to spare.
- The printed record from dark mode and from a phone's width, on Letter and A4.
- Odd numbers, such as `1.000`, `1e3` and Arabic digits, in five browser languages and time zones.
- A page brought back by the Back button, and a frozen tab, after another tab had made entries. Back and Escape with a form open, Enter held down, bad addresses, and *Start over* in another tab.
- Removing passes from a ticket, and a shop of 701 jobs (4 MB), where a pull or a correction took under 2 s.

### For the owner to decide

Each was seen, and none breaks a stated rule.

1. **Nothing says to zero the counter after the make-ready.** The form says "From 0 on each pile", and README.md says to zero it for each pile, but the page takes the counter to leave out make-ready sheets. Load 1,000, use 60 in make-ready, and stop at 800: the page has 800 printed and 140 white. If the counter was zeroed at loading, there are really 740 and 200, so 60 white sheets get credit for the pass. A pull at 980 is refused. Should the docket say when to zero it?
2. **A pile that's turned ahead of time is asked to be turned again.** In the sample shift, pile C's *Gripper and guide* says "Turn the pile side to side" while B is printing, with no warning to wait and no way to record it. Loading C gives the same instruction. Only the words "so that its back is face up" guard against a second turn.
3. **The operator can't say that two inks went into the other units.** README.md leaves their order to him, but the plates step has no choice, and the wash-up names units and not inks. If he swaps them and washes one, the page keeps the wrong ink as loaded.
4. **A ticket can't be mended once the job has an entry,** even one that's struck out. A wrong ink or side that's noticed after the paper is issued means calling the job off and writing another. README.md's limits don't say so.
5. **A number that's out of range gets only "This isn't valid."** That's so for 0 minutes of drying, and for an issue of over 500,000 sheets, though the page itself asks for 520,756 on a four-pass order of 500,000. The limits aren't shown. Two smaller issues are needed there.
