# Reviews

## 2027-01-08, of a51539f

This found one bug. The cases use the shop, the clock and the Mill of "Lock my probe in its pocket":
Mill holds T1, T2, T3 and T9, and its queue is Arm, Base and Clamp.

### What I tried

All of it was on the released page, in Chromium, on Wisconsin's time.

- 399 random shops, with locks, special days and running jobs, against a model written for this
  review. Sheets, finishes, suggestions, prices, moves, overtime, Start and Undo all agreed with it.
- Correcting, locking, unlocking and removing pockets while a job runs. Locking in one tab while
  another has the machine's form or Start's question open.
- Odd numbers, dates and tool names, double clicks on dialogs, Enter twice, and a drag.
- Backups that are cut short, doubled or have impossible locks, undoing a restore, and full storage.
- Printing in dark mode, the machine's form on a phone, and the days after the clocks change.
- 200 jobs in a queue, and 400 pockets with 620 tools. The slowest press took six seconds.

### Bug: after pockets are corrected, the running job's sheet loads a tool into the wrong pocket

**Input.** Mill's queue is just Arm, which needs T4 and T5, and Base, which needs T1, T3 and T5.
Start Arm, whose sheet changes T2 for T4 in pocket 2, and T9 for T5 in pocket 4. To keep the probe
in, edit Mill so that its pockets are T1, T5, T4 and T9. Lock T9, save, and open Setup sheets.

**Right answer.** Arm's sheet has T5 in pocket 2 and T4 in pocket 3, and nowhere else. A pocket holds
one tool, and README.md says that a machine's form corrects the pockets that the page goes by.

**What it did.** Arm's sheet puts both in pocket 2, with no warning, even after a reload:

    Pocket 2   Remove T2 End mill   Load T4 Drill
    Already loaded: T5 in pocket 2.

The picture beside it has T4 in pocket 3. Someone who follows the line leaves the drill in pocket 2,
and Base's sheet then says that the tap, T5, is already loaded there.

It needs no lock. With the ticket's own queue, start Arm, and make any one of these corrections. Each
time, Arm's sheet still says "Pocket 4, Remove T9, Load T4".

- T4, T2, T3 and T1. The sheet also says "Already loaded: T1 in pocket 4".
- T1, T4, T3 and T9. Base's sheet then removes T4 from pocket 2. Locking T9 hides Arm's line, and
  unlocking it brings the line back.
- Three pockets, with T1, T2 and T4. There's no pocket 4.

### For the owner to decide

I saw each of these. None breaks a written rule, but each could hurt.

1. **A size with no digit can still take another cutter.** `½ end mill` and Enter takes the crib's
   `1½ end mill`, and the letter size `T drill` takes `Spot drill`. Should they make new tools?
2. **Paper can still tell you to remove a locked probe, with no warning.** README.md gives each of
   these limits. Should any of them warn, now that there are locks?
   - Print, start Arm, and then put T9 back and lock it. Only Base is marked.
   - Print from the browser's own menu, and lock T9. Arm starts unasked.
   - Print, and restore a backup in which T9 is locked. Arm starts unasked.
3. **New usual hours also count for days gone by.** Start a 50-hour job with no setup, due on March 8.
   At 9:00 that day it's Late, and finishes on Tuesday. Change Days to Monday to Saturday, and it's
   on time, by a Saturday that nobody worked. Should new hours count only from now on?
4. **A Stay late can end up shortening its day.** Lock T9, and take Clamp's offer of 3:15 PM. At 9:06,
   change the usual closing to 5:00 PM. Monday still closes at 3:15, so Clamp is Late.
5. **Cutting the pockets drops a lock without a word.** Lock T9, and save Mill with three pockets.
   The probe and its lock are gone. Should the form ask?
6. **An overdue running job isn't Late over the weekend.** One that was due on Friday and isn't Done
   gives "Late jobs 0 of 1" on Sunday, and is marked on Monday at 7:01.
7. **The warning of an unreadable save goes too soon.** After just a press of Print, the page says only
   that this is an example shop.
8. **The timeline ends after 60 working days, and doesn't say so.** A job behind a 500-hour one has
   no bar.

## 2027-01-09, of 4e535c8

This looked where the review above didn't, and found one more bug, a small one. The code hasn't
changed, so that review's bug and questions still stand. The cases use the same Mill and clock.

### What I tried

All of it was on the released page, in Chromium, on Wisconsin's time.

- About 3,300 random presses, entries and moves, in 29 sessions. At 190 points the board matched a
  second tab and a fresh load. Undoing and redoing a whole session gave its first and last shop.
- Printing between steps of Undo and Redo, and a sheet that runs over a page, as a PDF.
- Saves and backups made by four earlier versions of the page, and one of those left open in a tab.
- Killing the browser just after a change, and storage that's blocked.
- The Tools field with fast typing, pasting, Tab, Escape, a held Backspace and the pointer resting
  on its list. Names with markup, Hebrew, broken characters or 3,000 letters, and two-digit years.
- Moving cards by mouse, finger, keys and two taps, across eight machines that scroll, and pressing
  Undo or J with a card in the air. A held Enter, and a double click on Done as the page shifts.
- Tool plan with 254 tools and 40 jobs, and a crib of 2,000. The slowest press that I timed there,
  opening a machine's form, took four seconds.

### Bug: Redo starts a job whose printed sheet is stale, without asking

**Input.** Lock T9, and start Arm. Press Undo twice, and print Mill's sheets. Arm's paper says
"Pocket 4, Remove T9 Probe, Load T4". Press Redo, which locks T9 again, and Arm's card rightly says
"Sheet changed. Print it again." Press Redo once more.

**Right answer.** Arm doesn't start until you've been asked and shown the pockets. The ticket on
stale sheets (TICKET.md at 0d435fc) says that a stale job "never starts without my being asked".
README.md calls it proved that "No button can start a job without those two checks".

**What it did.** Arm is running, nothing was asked, and its warning is gone. The page has recorded T4
in pocket 2 and the probe in pocket 4, while the paper says to take the locked probe out. Only Base
is still marked. The warning shows between the two presses, so it's easy to miss if they're quick.

### For the owner to decide

I saw each of these. None breaks a written rule, but each could hurt.

1. **Paper can name the wrong cutter, with no warning, when a T number is used again.** Add
   `3/8 reamer` to Arm, which makes it T10, and print. Undo, and add `5/8 reamer`, which is T10 too.
   The paper says "Load T10 3/8 reamer", nothing is stale, and Arm starts unasked. Names don't count,
   but should another tool under the same number?
2. **A tab left open from before an update wipes what the update added.** With a tab of a31ee0f open,
   lock T9 in a tab of today's page. Press Start Arm in the old tab. The probe comes out, the lock is
   gone from both, and today's tab can't undo it. Neither says a word. Should the page warn of that?
3. **A Latest I'll stay after midnight turns overtime off.** Give Clamp six hours. With 12:00 AM it's
   offered Monday until 7:00 PM. With 12:30 AM or 1:00 AM, which the form accepts, the page says
   "Neither a move nor staying late gets Clamp out on time." Should the form refuse those?
4. **Enter in an empty Tools field can add a tool that you never typed.** Edit Base, click in Tools,
   and press Enter twice. Base is saved with T1 as well. Typing a letter and erasing it, or typing a
   space, opens the list on T1 too. Just after a tool is entered, the same Enter saves the form.
5. **Put back forgets the time that a job has run.** Start Arm, and put it back at 10:05, with five
   minutes to go. It's planned for its whole hour again, which makes Clamp Late. That's the way to
   break in with a rush job, so should it keep the time, or say to correct it?
6. **Load the example also replaces your hours, rate and special days.** Its question names only
   "jobs, machines and tools". Start my own shop then keeps the example's 6:00 to 2:30 and $95.
7. **A sheet's second page doesn't name its job.** With 18 swaps and some long names, Arm's last four
   lines are printed at the top of the next page, above Base's heading.
