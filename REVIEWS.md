# Reviews

## 2027-01-08, of a51539f

This found one bug. The cases use the shop, the clock and the Mill of "Lock my probe in its pocket":
Mill holds T1, T2, T3 and T9, and its queue is Arm, Base and Clamp.

### What I tried

All of it was on the released page, in Chromium, on Wisconsin's time.

- 399 random shops, with locks, special days and running jobs, against a model written for this
  review. Sheets, finishes, suggestions, prices, moves, overtime, Start and Undo all agreed with it.
- Correcting, locking, unlocking and removing pockets while a job runs. Locking in one tab while
  another has the machine's form or Start's question open.
- Odd numbers, dates and tool names, double clicks on dialogs, Enter twice, and a drag.
- Backups that are cut short, doubled or have impossible locks, undoing a restore, and full storage.
- Printing in dark mode, the machine's form on a phone, and the days after the clocks change.
- 200 jobs in a queue, and 400 pockets with 620 tools. The slowest press took six seconds.

### Bug: after pockets are corrected, the running job's sheet loads a tool into the wrong pocket

**Input.** Mill's queue is just Arm, which needs T4 and T5, and Base, which needs T1, T3 and T5.
Start Arm, whose sheet changes T2 for T4 in pocket 2, and T9 for T5 in pocket 4. To keep the probe
in, edit Mill so that its pockets are T1, T5, T4 and T9. Lock T9, save, and open Setup sheets.

**Right answer.** Arm's sheet has T5 in pocket 2 and T4 in pocket 3, and nowhere else. A pocket holds
one tool, and README.md says that a machine's form corrects the pockets that the page goes by.

**What it did.** Arm's sheet puts both in pocket 2, with no warning, even after a reload:

    Pocket 2   Remove T2 End mill   Load T4 Drill
    Already loaded: T5 in pocket 2.

The picture beside it has T4 in pocket 3. Someone who follows the line leaves the drill in pocket 2,
and Base's sheet then says that the tap, T5, is already loaded there.

It needs no lock. With the ticket's own queue, start Arm, and make any one of these corrections. Each
time, Arm's sheet still says "Pocket 4, Remove T9, Load T4".

- T4, T2, T3 and T1. The sheet also says "Already loaded: T1 in pocket 4".
- T1, T4, T3 and T9. Base's sheet then removes T4 from pocket 2. Locking T9 hides Arm's line, and
  unlocking it brings the line back.
- Three pockets, with T1, T2 and T4. There's no pocket 4.

### For the owner to decide

I saw each of these. None breaks a written rule, but each could hurt.

1. **A size with no digit can still take another cutter.** `½ end mill` and Enter takes the crib's
   `1½ end mill`, and the letter size `T drill` takes `Spot drill`. Should they make new tools?
2. **Paper can still tell you to remove a locked probe, with no warning.** README.md gives each of
   these limits. Should any of them warn, now that there are locks?
   - Print, start Arm, and then put T9 back and lock it. Only Base is marked.
   - Print from the browser's own menu, and lock T9. Arm starts unasked.
   - Print, and restore a backup in which T9 is locked. Arm starts unasked.
3. **New usual hours also count for days gone by.** Start a 50-hour job with no setup, due on March 8.
   At 9:00 that day it's Late, and finishes on Tuesday. Change Days to Monday to Saturday, and it's
   on time, by a Saturday that nobody worked. Should new hours count only from now on?
4. **A Stay late can end up shortening its day.** Lock T9, and take Clamp's offer of 3:15 PM. At 9:06,
   change the usual closing to 5:00 PM. Monday still closes at 3:15, so Clamp is Late.
5. **Cutting the pockets drops a lock without a word.** Lock T9, and save Mill with three pockets.
   The probe and its lock are gone. Should the form ask?
6. **An overdue running job isn't Late over the weekend.** One that was due on Friday and isn't Done
   gives "Late jobs 0 of 1" on Sunday, and is marked on Monday at 7:01.
7. **The warning of an unreadable save goes too soon.** After just a press of Print, the page says only
   that this is an example shop.
8. **The timeline ends after 60 working days, and doesn't say so.** A job behind a 500-hour one has
   no bar.
