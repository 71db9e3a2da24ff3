# Reviews

## 2027-01-08, of ddde72c

**No bug found.** I read the rules and the views, and tried the built page in Chromium:

- Returns, stops and pulls at their edges, with corrections, strike-outs and restores, on open and closed jobs. Numbers such as `1,000`, `0,05` and `0.104`, and notes with markup, emoji and right-to-left text.
- About 4,000 random steps across two tabs, with forms left open. The cards, the totals, the record, the total returned and the return form's figure always agreed, and nothing panicked.
- Double clicks through a whole job at three screen widths, a browser killed twice, full storage, a record cut short, and the build from before returns.
- A job with 50 piles of 1,000,000 and 3,055 entries: its record opens in 3 s, and prints as 75 pages. A shop of 900 jobs opens in under a second.

### For the owner to decide

Each of these was seen. Most are limits that README.md names, and none breaks a stated rule. Unless it says otherwise, the job is for 500 sheets in two passes, and pile A has 1,000.

1. **One visit to an earlier build can take the whole shop out of use.** Record a return, open the build from before returns, and press *+10 min*. The record is set aside. Today's build then shows the sample jobs, and offers only *Download* and *Discard*, though it could read that record. An old tab that was already open did no harm. Should a record that's set aside be loadable?
2. **Printed paper can be credited as white, if no pull has counted it.** Print A for 10 minutes, choose *Wash up early*, and go past its warning. All 1,000 can then go back to stock, and the return's form says nothing of the pile's time in the feeder. Should it?
3. **A misread counter at a stop can't be corrected directly after the wash-up.** Pull at 800, stop at 800 and wash up. Correcting the pull to 850 is refused, with advice to correct the stop first. Correcting the stop to 850 is refused too, for want of a closing pull. 750 is refused for both as well. The wash-up has to be struck out first, which later work on the press prevents. Should the two be correctable together?
4. **A late fault's advice leaves out the rest of a stopped pile.** Stop A at 600 on pass 2, and load its rest, B. Correct pass 1's pull to a failure. The refusal says to use *Hold sheets* on "the pile". It doesn't mention B, which is in the feeder with 400 of the doubtful sheets.
5. **That advice can't be followed during make-ready.** It says to stop the pile or run it out, and neither button is there. *Wash up early* is what frees it.
6. **Changing the minutes between pulls moves the pull timer that's running.** Going from 10 to 60 turned "A pull is 10 min overdue" into "Next pull in 39:59". That may be wanted, but the form says that it leaves "timers that are running, as they are".
7. **A tab that once failed to save stops saving for good if another tab then saves.** Fill the storage and record a pull, then make room and record a failed pull at 400 in a second tab. The first tab goes on taking entries, and shows 0 held where the saved record has 400. It warns that nothing is saved, but still blames full storage, and doesn't say that it's out of date.
8. **An unreadable record that fills over half of the storage stops all saving,** even after *Start over*. It can be downloaded, but there's no *Discard*.
9. **Drying can be cut short with no line on the record.** Call off a job whose pile is drying, press *+1 hour* twice, and strike out the call-off. The timer has ended, and no move of the clock is shown. A run-out entered while the device's clock is two hours slow is also dry once the clock is put right. The rub check is still needed in both cases.
10. **A closed job's return can still be corrected.** On a job that was called off, a return of 300 was corrected to 900, and the total that the office credits changed with it. The original line stays on the record.

I also tried the limits on "needed" and on which pass of another job is suggested, and a return from a pile with spoiled sheets, which is README.md's open question. They behave as it says.
