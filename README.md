# Changeover

A machinist's board. It ranks the jobs at each machine, works out the tool swaps between them, and
shows what a rush job really costs. It runs in the browser with no server, and saves the shop there.
It's written in Stet, whose pages are experimental, and has only been tried in Chromium.

    stet run --watch    # serves it at http://127.0.0.1:8080 (needs Node 22.15 or later)
    stet prove && stet test
    stet release        # writes the site to site/dist

## Using it

The first visit shows an example shop. **Start my own shop** clears it.

- **Board.** Drag cards into each machine's queue, or press Space on a card's handle and use the
  arrows. While a card is in the air, a bar says what the drop would do. A green box offers nearby
  moves that save swaps. Press **Start** and **Done** as you work, so the page knows what's loaded.
- **Rush job** prices a job at every place in a queue: its own swaps, the swaps that it adds to
  later jobs, the dollars, and who it makes late. Any waiting job can be priced too.
- **Tool plan** draws when each tool goes in, sits idle and comes out.
- **Setup sheets** prints each job's load-and-remove list, pocket by pocket.
- **Tool crib** lists the tools. You can also type a new one into a job, as below.
- The gear has the shop's hours, its special days, its hourly rate and backups. Ctrl+Z undoes, J
  adds a job and R a rush job.

### Correcting pockets while a job runs

A line stays on the running job's sheet only while its pocket holds the tool that it loads, and the
tool that it removes is nowhere in the machine. The job's other tools are under Already loaded, in
the pockets that they're in now. Tool plan follows the sheet. The job's times stay as they were.

### Locked tools

In a machine's form, a pocket that holds a tool can be ticked **Locked**, and several may be.

- A locked tool stays in its pocket, as if every job on that machine needed it. That goes for all
  plans, suggestions, prices, offers and sheets, and for Start. The usual rule chooses which of the
  other tools comes out. Other machines' copies of the tool are swapped as before.
- So a job fits a machine only if its tools and the locked ones fit together. One that doesn't can't
  be queued or priced there, and a lock that would leave a queued job too few pockets is refused.
- A job that lists a locked tool finds it already loaded. Other jobs don't show it on their cards or
  under Already loaded, so a lock makes a printed sheet stale only if that sheet changes.
- Unticking the box frees the tool. Choosing another tool or Empty for the pocket unticks it, and a
  pocket that's taken off the machine takes its lock with it.
- The machine's column names its locked tools, in order of T number, and Tool plan marks their rows.
- Locks are saved, backed up and undone with the rest of the form. Old saves, old backups and the
  example have none.

### Changing the usual hours

- **New usual hours count from the start of today,** so they also count for what has passed of it.
- If jobs are running when you save them, the dates from the day that the earliest began through
  yesterday keep their hours. Each one whose hours would change becomes a special day with the hours
  that it had, or closed. Other dates, and existing special days, are left alone.
- Those are ordinary special days, which you can remove if the old hours were a mistake. The whole
  change is one step of Undo.
- New hours that are redone on a later day count from the start of that day. If that adds special
  days, it's a new change, and there's nothing further to redo.
- **Undo takes new hours back as if they had never been saved,** even on a later day. If you worked
  them in between, enter the old hours again instead.

### Special days

- A special day is a date that's closed, or has its own hours: one stretch of at least an hour,
  which ends by midnight. It may open a weekend. Entering a date again replaces it.
- It replaces that date's usual hours on every machine, in all plans, suggestions, prices and
  sheets. Past ones stay in the list until you remove them, since they count for a running job.
- Due dates never move, so a job that's due on a closed day has to finish before it.
- The timeline leaves out closed days, and marks a day that has special hours with those hours. A
  short day doesn't widen the others, so its label may be cut short. Point at it to read it all.
- Special days are saved, backed up and undone like other changes, and old saves and backups have
  none. An empty shop keeps them, as it keeps your hours and rate. The example has none.

### Get it out on time

A late job on a machine has this button. It shows whichever of two offers exist, each with the
job's new finish, or says that there's neither.

- **Move** takes just that queued job to a place in its queue, however far, where it's on time. It
  may add swaps, but never makes an on-time job late or delays a rush job. Of those places it takes
  the one with the fewest swaps, and then the latest.
- **Stay late** keeps the order, and works for a running job too. It pushes closing later by the
  fewest whole quarter hours that get the job out on time. It uses open days whose closing time is
  still ahead, up to the due date, and fills the earliest first. It costs half the hourly rate, to
  the nearest dollar. Taking it saves those days as special days.
- No day is pushed past **Latest I'll stay**, which is beside your hours. It's 6:00 PM at first and
  in old saves. Quarter hours count from the day's own closing time, so a day that closes at 5:20
  goes to 5:50. A day that closes less than a quarter hour before it, or after it, isn't pushed.
- A price also shows a Stay late, if the chosen place leaves the job late or makes others late. It
  gets all of those out on time, but needn't rescue other jobs that were late already. **Put it
  there and stay late** does both. The table's costs, Best and the suggestions leave overtime out.
- Taking an offer is one step of Undo, and does just what was shown. An open offer follows the clock
  and other tabs. If it has changed before the page could show that, even by a minute of its finish,
  nothing is done, and the page says so.

### Printed sheets

The page remembers each sheet that's shown when you press **Print**, as last printed. **Only the
page's own Print button counts,** and it counts even if you then cancel the printing. The browser's
Print, or Ctrl+P, isn't remembered.

- A queued job's printed sheet is stale while its current sheet names another machine, or differs in
  which T number is removed, loaded or already loaded in which pocket. Times, names and where a
  removed tool is kept don't count. A sheet that was never printed isn't stale.
- It's also stale while one of those T numbers belongs to another tool than when it was printed. A
  tool that's made anew is another tool, whatever its name, and one that's renamed isn't. Sheets in
  old saves and backups go by numbers alone, until they're printed again.
- A stale job's card and sheet say "Sheet changed. Print it again.", though never on paper. That
  goes when you print the sheet again, or the plan matches the paper again. A running or waiting job
  has no warning.
- Start on a stale job first asks, and lists every pocket as it must be for that job. **Cancel**
  changes nothing, and **Start anyway** records just that list. If another tab has meanwhile changed
  the job or the list, it does nothing, and says so.
- A Redo that would start a stale job does nothing, and says so, even if you had chosen Start
  anyway. That step can be redone once the sheet isn't stale. Undo never asks, even where it brings
  a job back to running. Nor does redoing a Replace, since that shop has its own jobs and paper.
- Printing isn't a step of Undo, and neither Undo nor Redo changes what was printed.
- What was printed belongs to the shop. A backup has what had been printed when it was made, and an
  old backup, an empty shop or the example has nothing. Paper that's newer than a backup isn't
  watched, so print again after restoring. Undoing a Replace brings back the earlier shop with what
  was printed for it.

### Typing a job's tools

Press Enter after each tool or list. New tools join the crib when the job is saved, and a refusal
shows then.

- While Tools has no text, or only spaces, Enter adds no tool unless you've moved to one with the
  arrow keys. It closes the list if that's open, and otherwise saves the form. A click adds a tool.
- A T number is T or t and then digits, alone or followed by a space and a name. Leading zeros don't
  count, and one outside 1 to 99999 is refused.
- `T12` is the crib's tool with that number, or else a new T12 called Unnamed.
- `T12 Tap`, or `T12 · Tap` as the list writes it, is the crib's T12 if the names match, ignoring
  case, and is refused if they don't. If there's no T12, it makes one.
- Text made only of T numbers, with commas or spaces between or after them, is a list, as in
  `T1, T2 T3`. Enter takes each number in turn. A list can't have names in it, since any other text
  is one tool: `T9 Torx T25` is a T9 called Torx T25, and `T1, T2 Drill` and `, T1` are names.
- Other text takes the tool with exactly that name, ignoring case: the crib's lowest, or else one
  that's already on the form.
- Failing that, **if the text has a digit in it, Enter never takes a partial match.** Digits alone
  take the crib's tool with that number, if there is one. Otherwise Enter makes a new tool, so
  `5/16" drill` is never your 15/16". The partial matches are listed below, and you can choose one.
- Text with no digit takes a partial match, preferring one that isn't on the job yet. With no match
  it makes a new tool, and so does choosing **New** from the list.
- A new tool with no number gets the lowest that neither the crib nor the form has.
- A tool that's entered twice is on the job once. So `T7`, `T07 Reamer` and `reamer` make one T7
  Reamer.
- Text that's still in Tools when you save counts as entered if it's a T number, a list, or the whole
  name of a tool in the crib or on the form, ignoring case. Any other text may be only a search, so
  the job is refused until you choose a tool for it or clear it. Spaces alone are no text.
- After a refusal, all that you typed is still on the form.
- If another tab renumbers a tool that you entered by its number, the job is refused.

## The rules

These are proved for every queue that the code in site/src/rules plans. Like any Stet claim, they
say nothing about a call that panics, as one would if a time overflowed. They go by the pockets as
the page has them recorded, which Start changes and a machine's form corrects. They go by the usual
hours and special days as they're set now.

- Every job starts with all its tools loaded, and a machine never holds more tools than it has
  pockets. No queue can hold a job that needs more than that, counting the locked tools.
- Only tools that the job is missing go in, and empty pockets are filled first. A tool that comes
  out is one that the job doesn't need, and no tool that stays has its next use further away.
- Every job counts as needing the machine's locked tools, and with no locks it needs just its own.
- No job's list of swaps removes a locked tool, not even the running job's. For every queued job, a
  locked tool is in its own pocket and isn't loaded. Start never takes one out, moves it or frees
  it.
- A queued job's list of swaps has one line for each pocket that changes, and no others. A queue's
  count of swaps is the number of those lines. Start records the swaps that are on the job's sheet
  just then.
- The running job's list has just those of Start's lines that its pockets still bear out. That no
  line is dropped needlessly is only tested.
- For every job, even the running one, each of its tools is in one pocket. No line of its list loads
  a tool into another, or removes one that's in the machine for that job. That the sheet then shows
  each tool exactly once, in a line or under Already loaded, is only tested.
- Setup is the swaps plus the fixture time, and each queued job starts when the one before finishes.
  The first starts now, or once the running job has had all its time, whichever is later.
- Only the minutes when the shop is open count, and all of them do. Those are a special day's own,
  and on other days the usual hours, on the calendar's workdays.
- A job counts as on time exactly when its finish date is no later than its due date.
- A suggestion moves one job by at most three places, keeps the same jobs, and saves the swaps that
  it says. It never makes an on-time job late, and never delays a rush job.
- Every such move that saves swaps is suggested, the largest saving first. A move down by one place
  is offered as the next job's move up, and that those are the same is only tested.
- Applying a suggestion makes just that move if it's still safe and still saves swaps, and otherwise
  changes nothing.

These are proved of a job's prices:

- A job that fits the machine is priced at every place in its queue, and one that doesn't at none.
- Each price compares the plan that has the job there with the plan that doesn't have it. That gives
  the job's finish, its own swaps, and the swaps that it adds to other jobs. Its machine time is how
  much later the machine gets through all its work.
- The jobs that it "makes late" are exactly those that are on time without it and late with it. That
  relies on no two jobs having one id, which is checked at run time, as below.
- No place beats the best one by the order under "Where the brief was silent". So the best place is
  never late if any place is on time.
- Minutes are turned into the nearest dollar.

These are proved of the offers that get jobs out on time:

- A move moves just that job, to a place where it's on time. It makes no on-time job late, and
  delays no rush job. If a late job has such places, it's offered the one with the fewest swaps, and
  then the latest.
- Any overtime that's offered is whole quarter hours, on open days whose closing is still ahead, up
  to the due date and not past Latest I'll stay. It fills the earliest day first. Its cost is half
  the rate, to the nearest dollar.
- It gets the jobs that it's for out on time, and wouldn't without its last quarter hour. That a
  price's overtime is for the priced job and all those that it makes late is only tested.
- Taking it changes only those days' closing times, and for a price the job's place too. On no
  machine do the later hours make an on-time job late, or any job finish later.
- An offer goes through exactly when it's still the one that you'd be offered, and otherwise nothing
  changes. That its button passes on the offer that you saw is only tested.

These are proved of changing the shop. That a machine's form is accepted when it should be, and that
an unused tool can be deleted, are only tested:

- A job that's placed is on the machine and at the rank that were asked for, and nowhere else. The
  other jobs stay where they were, in order. It's refused exactly when that machine has too few
  pockets for its tools and the locked ones, and then nothing changes. If the machine is gone, the
  job waits.
- A machine that's saved has the pockets and locks that it was given, and no other machine changes.
- An edited job keeps its rank unless it changes machines. That its form saves it by this rule is
  only tested.
- Saving or redoing new usual hours never changes how much time a running job had before today.
  Saving them makes just the special days that are described above, and changes no others. That the
  form and the Redo button use these rules, with today's date, is only tested.
- Deleting a job, or marking it done, takes out that job alone.
- Starting a job, saving or deleting a machine, and saving or deleting a tool never lose or double a
  job. A tool that a job needs can't be deleted.

These are proved of printed sheets. That Print remembers a sheet, comparing its T numbers, that an
unchanged one isn't stale, showing the warning, and naming each pocket's tool in Start's question
are only tested:

- A remembered sheet that isn't stale is for the same machine, and removes, loads and keeps the very
  tools that it did when it was printed, in the same pockets. That leaves out sheets from old saves.
  That a new tool never gets the id of one that was undone or deleted is only tested.
- An idle machine's next job starts unasked exactly when its sheet isn't found to be stale.
- After the question, it starts exactly when the job and the pockets are still those that were
  listed, and those are what's recorded. Otherwise no machine changes.
- A step forward is refused exactly when it would start a job whose sheet is found to be stale, and
  then the shop doesn't change. That Redo keeps the step for later is only tested.
- No button but Undo can make a start, or step through your changes, without those checks. Replacing
  the whole shop isn't checked. That nothing else sets a stale job running is only tested.
- Stepping back or forward through your changes keeps each job's last printed sheet, unless the step
  replaces the whole shop. That the Undo and Redo buttons use this rule is only tested.

These are proved of saving a job from its form. Reading numbers, names, lists and digits from the
text, and that the Tools field passes on what you typed and entered, are only tested:

- Every tool that the Tools field shows, entered or only typed, is on the job, or the job is
  refused. One that's given by its T number, alone or in a list, is there under that number.
- The list's first offer, which Enter takes, has only tools that the text names or partly matches,
  and none if there's no text. That the list opens on that offer is only tested.
- For text with a digit, Enter takes a tool from the crib only if the text gives its number or its
  whole name. That it does find that tool, and that Save adds no others, are only tested. A sign
  such as ½ isn't a digit, so `½ end mill` can take your `1½ end mill`.
- The job is in the shop once, with the form's machine, run time, fixture time, due date and rush
  mark. Every job with another id stays. That a new job's id is unused rests on the check below. Its
  name and customer, and that a form which is filled in properly is accepted, are only tested.
- Every tool in the crib keeps its number and its name, and a refused save changes nothing.

This is checked at run time, whenever a shop is loaded, restored or changed:

- Ids and T numbers are unique, every id is below the next one to be given out, no job lists a tool
  twice, no machine locks one twice, and every tool that's mentioned is in the crib. A save or
  backup that fails is refused, and a change that fails panics and isn't saved. It's proved that a
  shop which passes has no two jobs with one id. The rest of the check is only tested.

The proofs stop at the views. These are only tested:

- No other choice of tools gets through the same order with fewer swaps. That's compared with trying
  every choice, on small machines. It's also tested that no price is below the job's own run and
  fixture time.
- Which jobs a price or a move delays, by how much, and which it gets out on time. Those and the
  prices are compared with site/src/price_model.tests, on queues of up to six jobs, with and
  without locks.
- That overtime is offered whenever some would do, that no smaller amount would, and the finishes
  that it shows. Overtime and moves are compared with site/src/offer_model.tests, which adds a
  quarter hour at a time.
- Which tool a name means, what a new tool is called and numbered, that a job gets each tool once
  and no others, that text left in Tools gives what Enter would, and when its tools are refused.
  That's compared with site/src/tool_model.tests.
- That a queued job is warned of exactly when its printed sheet is stale. site/src/paper_model.tests
  works several tabs at random, and keeps the paper by reading it off the screen.
- That the form's boxes give the rules the right locks. The cases for locks are in
  site/src/locked_tools.tests.
- That a tie between tools to take out goes to the lowest pocket.
- That each button and drop passes the right job, machine and time to the rules.
- Reading the clock, the guess at a job's machine, and that the board shows the best four savings.
- All that the page draws and prints, its forms, Undo, and two tabs at once. The page tests compare
  its figures with a shop that's planned by hand in site/src/trial.tests, and the pricing dialog
  with the model too.

`slow/plant_mistakes.py` tests the checks themselves. It plants each mistake in slow/mistakes.txt in
a copy of the project, and sees that the test or proof named beside it fails. It takes about fifteen
minutes, so the gate doesn't run it. Run it after changing a test or a claim.

## Where the brief was silent

- A swap is one tool going into a pocket, whether or not another comes out. Each machine has its own
  time for one. If several tools could equally come out, the lowest pocket's does.
- Machines only work while the shop is open. There's one stretch of hours a day, which ends by
  midnight. Clock changes aren't counted, and a holiday only counts if it's entered as a special
  day. A job is due at closing time.
- Plans run from the present minute, so dates slip while a machine stands idle or a job runs over.
- A waiting job is marked Late if its due date is before today. The totals count only jobs on
  machines. A running job that overruns its due date isn't marked until the shop next opens.
- Escape in a form acts as Cancel, and doesn't ask.
- A suggestion may delay a job that's already late, and then says so.
- The best place for a job gets it out on time, or as nearly as it can. After that it makes the
  fewest others late, and then takes the fewest swaps. If that's a tie, it's the latest place.
- Each machine has its own copy of a tool, and any job may go on any machine with enough pockets.
- Tool plan's count for loading each job from scratch is of every tool that it lists, locked or not.
- **Put back** counts the job's swaps as made, and says so if it had any. After pressing Start by
  mistake, use Undo.
- **Done** takes a job off the board, and no record of it is kept.
- A form won't save or delete what another tab has changed since it was opened, and says so. A job's
  rank and a machine's jobs aren't on their forms, so those may change meanwhile.
- A tab that has missed another's save, as a frozen one may, catches up within five seconds. If
  Start, Done, Put back, Apply, Put it there, Print, an offer, a special day or a drop comes first,
  that only brings the board up to date, and the page says so.
- A double click on Apply makes one move, since the second suggestion hasn't been read.

## The code

site/src/rules has the rules, with no vars or views. Read tooling, plan and suggest first.
site/src/state.stet saves the shop, and site/src/views draws it.

Each change plans every nearby move again, so a very long queue is slow. A press takes about a tenth
of a second with 30 jobs on each of four machines, a second with 100 on one, and seven with 200.
Each plan also goes through the special days, and 2,000 of them about double that first figure. A
few locks cost little, but 200 on a machine with 400 pockets and 30 jobs make a press take about
seven seconds.

The page uses Stet's look, sortable, data_table, undo, uploads, icons, dialog, toasts, tabs, menus,
tooltips, shortcuts and MultiSelect. It leaves out panes, since the columns are of equal width and
scroll sideways. A setup sheet is a plain list and not a data_table, since it's steps to tick off on
paper. So is the list of pockets in Start's question, which is checked from top to bottom, and so
are an offer's few closing times.
