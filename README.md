# Changeover

Changeover is a board for a machinist who loses hours swapping cutters in machines that hold only so
many. You rank the jobs at each machine. The page looks ahead to decide which tools to leave in,
works out setup times and finish dates, and shows what a rush job really costs. It runs in the
browser with no server, and saves your shop there.

## Running it

    stet run --watch    # serves it at http://127.0.0.1:8080 (needs Node 22.15 or later)
    stet prove && stet test
    stet release        # writes the site to site/dist

The first visit shows an example shop. Its dates count from today, but the figures below don't
depend on when you try it.

1. **Order a queue.** The Haas Mini Mill's five jobs take 15 swaps. Its green box says "Save 6
   swaps, 48m", by running Lure mold cavity after Bearing block. Press **Apply**, and they take 9.
   You can also drag a card, or press Space on its handle and use the arrows. While it's in the air,
   a bar says what the drop would do.
2. **Price a rush job.** Under Waiting, press **See what it would cost** on Conveyor drive hub. It
   costs $464 if it goes next on the Haas, and $401 if it goes last. Choose **After Vat hinge
   plate**, and the page says "This 3h job takes 4h 45m of machine time, worth $451". That's the
   run, 25m for the fixture, 8 swaps for its own tools and 2 that it adds to later jobs. Press **Put
   it there**, and the Haas has 19 swaps.
3. **Print a sheet.** Open **Setup sheets**, choose Agitator bracket in place of All jobs, and press
   **Print**. Its sheet has these steps:

       Pocket 8    Remove and return to the crib  T13 31/64" drill    Load  T12 3/8-16 tap
       Pocket 10   Empty                                              Load  T11 5/16" drill
       Already loaded: T1 in pocket 1, T2 in pocket 2, T8 in pocket 4, T9 in pocket 5,
       T10 in pocket 6, T15 in pocket 7.

**Start my own shop** clears the example. Press **Start** and **Done** as you work, so that the page
knows what's loaded. **Tool plan** draws when each tool goes in, sits idle and comes out, and **Tool
crib** lists the tools. The gear has the hours, the hourly rate, special days and backups. J adds a
job, R adds a rush job and prices it, and Ctrl+Z undoes.

## The rules

### Swaps and locks

- A swap is one tool going into a pocket, whether or not another comes out. Each machine has its own
  time for a swap, and its own copy of each tool.
- Every job starts with all its tools loaded, and a machine never holds more tools than it has
  pockets. A job may be queued or priced on any machine that has enough pockets for it.
- Only the tools that a job is missing go in, and empty pockets are filled first. The tool that
  comes out is the unneeded one whose next use is furthest away. In a tie, it's the lowest pocket's.
- In a machine's form, any pocket that holds a tool can be ticked **Locked**. That tool stays in its
  pocket, as if every job on that machine needed it. So a job has to fit beside the locked tools,
  and a lock that would leave a queued job too few pockets is refused.
- A lock goes when you untick it, choose another tool or Empty for its pocket, or take that pocket
  off the machine.
- A machine's column names its locked tools, in order of T number, and Tool plan marks their rows. A
  card or a sheet shows one only if the job lists it, and then as already loaded. Tool plan's count
  for loading each job from scratch is of every tool that it lists, locked or not.

### Times and hours

- A job's setup is its swaps plus its fixture time. Each queued job starts when the one before it
  finishes. The first starts now, or once the running job has had all its time, whichever is later.
  So dates slip while a machine stands idle or a job runs over.
- Machines work all the minutes that the shop is open, and no others.
- A job is due at closing time, so it's on time if it finishes on or before its due date. Due dates
  never move, so a job that's due on a closed day has to finish before it.
- A waiting job is marked Late if its due date is before today, but the totals count only jobs on
  machines.
- A special day is a date that's closed or has its own hours, in place of the usual ones, on every
  machine. It may open a weekend. Entering a date again replaces it. Past ones stay in the list
  until you remove them, since they count for a running job.
- The timeline leaves out closed days, and marks a special day with its hours. A short day doesn't
  widen the others, so if its label is cut short, point at it to read it all.
- New usual hours count from the start of today. If jobs are running, the dates from the day that
  the earliest began through yesterday keep their hours. Each one whose hours would change becomes
  an ordinary special day, which you can remove if the old hours were a mistake.

### Jobs, machines and tools

- A job that you place goes to that machine and rank, or waits if the machine has gone. An edited
  job keeps its rank unless it changes machines. A deleted machine's jobs wait for another.
- **Start** records that the swaps on the job's sheet have been made. **Done** takes the job off the
  board.
- **Put back** returns a running job to the front of its queue. It counts the job's swaps as made,
  and says so if it had any. After pressing Start by mistake, use Undo.
- The page goes by the pockets as it has them recorded, and a machine's form corrects them. A line
  stays on the running job's sheet only while its pocket holds the tool that it loads, and the tool
  that it removes is nowhere in the machine. The job's other tools are under Already loaded, where
  they are now. Tool plan follows that sheet, but the job's times don't change.
- A tool can't be deleted while a job or a machine has it.
- A form that's refused changes nothing, and keeps all that you typed. Escape acts as Cancel, and
  doesn't ask.

### Suggestions and prices

- A suggestion moves one job by at most three places, to save swaps. It never makes an on-time job
  late, and never delays a rush job. It may delay a job that's already late, and then says so.
- The board shows the four that save the most, largest first. **Apply** makes the move only if it's
  still safe and still saves swaps. A double click makes one move.
- A rush job or a waiting one can be priced at every place in a queue. Each price compares the plan
  that has the job there with the plan that doesn't have it. It gives the job's finish, its own
  swaps, the swaps that it adds to other jobs, and the on-time jobs that it makes late.
- Its cost is how much later the machine gets through all its work, at the hourly rate, to the
  nearest dollar.
- The **Best** place gets the job out on time, or as nearly as it can. After that it makes the
  fewest others late, and then takes the fewest swaps. In a tie, it's the latest place.

### Get it out on time

A late job on a machine has this button. It shows whichever of two offers exist, each with the job's
new finish, or says that there's neither.

- **Move** takes just that queued job to a place in its queue, however far, where it's on time. It
  may add swaps, but never makes an on-time job late or delays a rush job. Of those places it takes
  the one with the fewest swaps, and then the latest.
- **Stay late** keeps the order, and works for a running job too. It pushes closing later by the
  fewest whole quarter hours that get the job out on time. It uses open days whose closing is still
  ahead, up to the due date, and fills the earliest first. It costs half the hourly rate, to the
  nearest dollar. Taking it saves those days as special days.
- No day is pushed past **Latest I'll stay**, which is beside your hours and is 6:00 PM at first.
  Quarter hours count from the day's own closing, so a day that closes at 5:20 goes to 5:50. A day
  that hasn't room for a whole quarter hour isn't pushed.
- A price also shows a Stay late, if the chosen place leaves the job late or makes others late. It
  gets all of those out on time, but needn't rescue other jobs that were late already. **Put it
  there and stay late** does both. The table's costs, Best and the suggestions leave overtime out.
- Taking an offer does just what was shown. An open offer follows the clock and other tabs. If it
  has changed before the page could show that, even by a minute of its finish, nothing is done, and
  the page says so.

### Printed sheets

- A queued job's sheet has one line for each pocket that changes. When you press **Print**, the page
  remembers each sheet that's shown.
- A queued job's printed sheet is stale while its current one names another machine, or differs in
  which T number is removed, loaded or already loaded in which pocket. It's also stale while one of
  those numbers belongs to another tool than it did. A tool that's made anew is another tool,
  whatever its name. Times, names and where a removed tool is kept don't count.
- A stale job's card and sheet say "Sheet changed. Print it again.", though never on paper. That
  goes when you print it again, or the plan matches the paper again. There's no warning for a sheet
  that was never printed, or for a running or waiting job.
- Start on a stale job first asks, and lists every pocket as it must be for that job. **Cancel**
  changes nothing, and **Start anyway** records just that list. If another tab has meanwhile changed
  the job or the list, it does nothing, and says so.

### Typing a job's tools

Press Enter after each tool or list, or click a row of the list below the field. New tools join the
crib when the job is saved, and a refusal shows then.

- A T number is T or t and then digits, alone or followed by a space and a name. Leading zeros don't
  count, and one outside 1 to 99999 is refused.
- `T12` is the crib's tool with that number, or else a new T12 called Unnamed. `T12 Tap`, or
  `T12 · Tap` as the list writes it, is the crib's T12 if the names match, and is refused if they
  don't. If there's no T12, it makes one. Case never counts in a name.
- Text made only of T numbers, with commas or spaces between or after them, is a list, as in
  `T1, T2 T3`. Enter takes each number in turn. Any other text is one tool, so `T9 Torx T25` is a T9
  called Torx T25, and `T1, T2 Drill` and `, T1` are names.
- A name takes the tool with exactly that name. That's the crib's lowest, or else one that's already
  on the form.
- Failing that, if the text has a digit in it, Enter never takes a partial match, though you can
  choose one from the list. Digits alone take the crib's tool with that number, if there is one.
  Otherwise Enter makes a new tool, so `5/16" drill` is never your 15/16".
- Text with no digit takes a partial match, preferring one that isn't on the job yet. With no match
  it makes a new tool, and so does choosing **New** from the list.
- A new tool with no number gets the lowest that neither the crib nor the form has.
- A tool that's entered twice is on the job once. So `T7`, `T07 Reamer` and `reamer` make one T7
  Reamer.
- Spaces alone are no text. With no text, Enter adds a tool only if you've moved to one with the
  arrow keys. Otherwise it closes the list if that's open, and saves the form if it isn't.
- Text that's still in Tools when you save counts as entered if it's a T number, a list, or the
  whole name of a tool in the crib or on the form. Any other text may be only a search, so the job
  is refused until you choose a tool for it or clear it.
- If another tab renumbers a tool that you entered by its number, the job is refused.

### Undo, backups and other tabs

- Each change is one step of Undo, even an offer or new hours that add special days. Printing isn't
  a step, and neither Undo nor Redo changes what was printed.
- Undo takes new hours back as if they had never been saved, even on a later day. If you worked them
  in between, enter the old hours again instead.
- New hours that are redone on a later day count from the start of that day. If that adds special
  days, it's a new change, and there's nothing further to redo.
- A Redo that would start a stale job does nothing, and says so, even if you had chosen Start
  anyway. That step can be redone once the sheet isn't stale. Undo never asks, even where it brings
  a job back to running.
- A backup has the whole shop, with its locks, its special days and what had been printed. Restoring
  one, or redoing that, isn't checked against your current paper, since that shop has its own.
  Undoing a Replace brings back the earlier shop with what was printed for it.
- An empty shop keeps your hours, rate and special days, and has nothing printed. The example has no
  locks, special days or printed sheets, and nor does a save or backup from before the page had
  them. One from before Latest I'll stay has 6:00 PM.
- In every shop, ids and T numbers are unique, and every id is below the next one to be given out.
  No job lists a tool twice, no machine locks one twice, and every tool that's mentioned is in the
  crib. A save or backup that breaks this is refused, and a change that would break it panics
  unsaved.
- A form won't save or delete what another tab has changed since it was opened, and says so. A job's
  rank and a machine's jobs aren't on their forms, so those may change meanwhile.
- A tab that has missed another's save, as a frozen one may, catches up within five seconds. If
  Start, Done, Put back, Apply, Put it there, Print, an offer, a special day or a drop comes first,
  that only brings the board up to date, and the page says so.

## What is proved

These parts of the rules above are proved for every input to the code that works out the answers.
Like any Stet claim, they say nothing about a call that panics, as one would if a time overflowed.

- **Swaps and locks.** Every queued job fits its machine and gets all its tools, by the rule for
  which tool comes out, with each locked tool in its own pocket. No sheet removes a locked tool, not
  even the running job's. Start records the sheet's swaps, and never moves or frees a locked tool.
- **Sheets.** A queued job's lines are just the pockets that change, and they add up to the queue's
  count of swaps. No line, even the running job's, disagrees with the pockets. The tools found to be
  already loaded are just those of the job's that no line loads.
- **Times and hours.** Every setup, start and finish follows the rules, and so does whether a
  planned job is on time. Saving or redoing new hours never changes the time that a running job had
  before today, and saving them adds just the special days that it should.
- **Suggestions.** Each keeps the rules and saves what it says, and Apply makes just that move or
  none. All are found, largest saving first, apart from a move down by one place.
- **Prices.** A job is priced at every place if it fits, and at none if it doesn't. Its finish,
  swaps and cost are right, and so are the jobs that it makes late, given that no two jobs have one
  id. No place beats Best.
- **Offers.** A late job gets the right Move whenever it has one. Any Stay late keeps the rules for
  its days, times and cost, gets its jobs out on time, and wouldn't without its last quarter hour.
  The later hours make no job late or later, on any machine. An offer goes through exactly when it's
  still the one that you'd be offered, and changes nothing else.
- **Changing the shop.** A job that's placed, edited or removed ends up where it should, with the
  others in their order, and a place is refused exactly when the job doesn't fit. Neither Start nor
  a change to a machine or a tool loses or doubles a job. A saved machine has the pockets and locks
  that it was given, and the others don't change. A tool that a job needs can't be deleted, and a
  shop that passes its check has no two jobs with one id.
- **Paper.** A remembered sheet that isn't stale is for the same machine, and has the very same
  tools in the same pockets, unless it's from an old save. Start asks exactly when the sheet is
  found to be stale. Start anyway works exactly when the job and pockets are still those listed, and
  records them.
- **Undo and Redo.** Unless it replaces the whole shop, a step keeps each job's last printed sheet,
  and a step forward is refused exactly when it would start a job that's found to be stale. No
  button but Undo can make a start, or step through your changes, without those checks.
- **A job's form.** The job is saved once, with the form's machine, times, due date and rush mark,
  and with every tool that the Tools field shows, under any number that was given. Otherwise it's
  refused, and nothing changes. Every job with another id stays, and the crib's tools keep their
  numbers and names. The row that Enter takes has only tools that the text names or partly matches,
  none if there's no text, and no partial match if the text has a digit.

## What is only tested

The proofs stop at the views. So all that the page draws and prints is only tested, along with its
forms, its history of steps, reading the clock and two tabs at once. So is that each button, field
and drop gives the proved code the right job, machine, locks, offer and time. The page tests compare
its figures with shops that are planned by hand in site/src/trial.tests. These are only tested too:

- No other choice of tools gets through the same order with fewer swaps, which is compared with
  trying every choice on small machines. A tie goes to the lowest pocket.
- The running job's sheet drops no line needlessly, and every sheet shows each of its tools once.
- A move down by one place is the same as the next job's move up, which is the one that's suggested.
  The board shows the best four.
- A price or a move names the right jobs as delayed or rescued, with the right minutes. Those and
  the prices are compared with plan_model.tests and price_model.tests, on queues of up to six jobs,
  with and without locks. No price is below the job's own run and fixture time, and the dialog opens
  on a likely machine.
- Overtime is offered whenever some would do, no smaller amount would, and it shows the right
  finishes. A price's overtime is for that job and all that it makes late. Overtime and moves are
  compared with offer_model.tests, which adds a quarter hour at a time.
- A job's or a machine's form is accepted when it should be, a job keeps its name and customer, and
  an unused tool can be deleted.
- A job is warned of exactly when its sheet is stale. paper_model.tests works several tabs at
  random, and keeps the paper by reading it off the screen. That covers remembering a sheet,
  comparing its T numbers, the tools that Start's question names, and that nothing else sets a stale
  job running.
- A refused Redo keeps its step, and a new tool never gets the id of one that was undone or deleted.
- Numbers, names, lists and digits are read rightly from the Tools field, and its list opens on the
  first row. Enter finds the tool that's meant, a new tool is named and numbered rightly, and a job
  gets each tool once and no others. Text left in Tools gives what Enter would, or is refused.
  That's compared with tool_model.tests.
- The check of a shop's ids and tools catches each fault. It runs whenever a shop is loaded,
  restored or changed, and that a new job's id is unused rests on it.

`slow/plant_mistakes.py` tests the checks themselves. It plants each mistake in slow/mistakes.txt in
a copy of the project, and sees that the test or proof named beside it fails. It takes about fifteen
minutes, so the gate doesn't run it. Run it after changing a test or a claim.

## Limits

- Stet's pages are experimental, and this one has only been tried in Chromium.
- A day has one stretch of hours, which is at least an hour long and ends by midnight. Clock changes
  aren't counted, and a holiday only counts if it's entered as a special day.
- A Latest I'll stay that's after midnight turns overtime off.
- A Stay late keeps its closing time, even if the usual closing later passes it.
- A running job that overruns its due date isn't marked Late until the shop next opens.
- Put back forgets the time that a job has run, and no record is kept of a job that's done.
- The timeline ends after 60 working days.
- Only the page's own Print button is remembered, even if you then cancel the printing. The
  browser's Print, or Ctrl+P, isn't.
- Paper that's newer than a backup isn't watched, so print again after restoring. Sheets in old
  saves and backups go by T numbers alone, until they're printed again.
- A sheet's second page doesn't name its job.
- A sign such as ½ isn't a digit, so `½ end mill` can take your `1½ end mill`.
- Load the example also replaces the hours, the rate and the special days.
- The warning of an unreadable save goes at the first change or Print.
- A tab left open from an older version drops what newer ones added, such as locks.
- Each change plans every nearby move again, so a very long queue is slow. A press takes about a
  tenth of a second with 30 jobs on each of four machines, a second with 100 on one, and seven with
  200. Having 2,000 special days about doubles that first figure. A few locks cost little, but 200
  on a machine with 400 pockets and 30 jobs make a press take about seven seconds.

## The code

site/src/rules has the rules, with no vars or views. Read tooling, plan and suggest first. The
changes that can be made to a shop are in rules/shop, by subject. site/src/state.stet saves the
shop, and site/src/views draws it. The slow models are in site/src, and so is page_steps.tests,
which has the steps that the page tests share.

The page uses Stet's look, sortable, data_table, undo, uploads, icons, dialog, toasts, tabs, menus,
tooltips, shortcuts and MultiSelect. It leaves out panes, since the columns are of equal width and
scroll sideways. A setup sheet is a plain list and not a data_table, since it's steps to tick off on
paper. So is the list of pockets in Start's question, which is checked from top to bottom, and so
are an offer's few closing times.
