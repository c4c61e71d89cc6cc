// The shop as it's saved in the browser, its plans, and the history for Undo.
import storage
import extra/undo
import widgets/toasts
import ./clock
import ./rules/example { example_shop }
import ./rules/machine { MachineId }
import ./rules/plan { Plan, Turn }
import ./rules/shop { Shop }

var example = example_shop(clock.read())

live store = storage.slot(
  "shop",
  @example,
  from_text: Shop.read,
  area: :unsent,
  on.outside_change: if not is_as_left() { @history.clear() },
)

var history = undo.History<Shop>.new(max_steps: 200)
var last_saved: Shop? = none

pub live shop = @store.value
pub live is_unreadable = @store.is_unreadable
pub live now = @shop.shift.work_minute(clock.now)
pub live plans = @shop.plans(@now)
pub live turns = @plans.flat_map(plan => plan.turns())

pub live stale_jobs = Set.of(
  @plans.flat_map(
    plan => plan.queued
      .filter(turn => @shop.is_stale(plan.machine.id, turn))
      .map(turn => turn.job.id)
  )
)

pub live can_undo = @history.can_undo()
pub live can_redo = @history.can_redo()

// Saves a change as one step of Undo. If the change fails, nothing is saved.
pub fn change<R: Owned, E>(make_change: fn(edit Shop) -> R fails E) -> R {
  catch_up()
  var changed = copy @shop
  answer = make_change(edit changed)
  if changed == @shop { return answer }

  // A shop that contradicts itself wouldn't load again, and all the work in it would be lost.
  if not changed.is_consistent() { panic("this change would damage the shop") }
  @history.record(@shop)
  save(changed)
  answer
}

fn save(changed: Shop) {
  @last_saved = changed
  @store.set(changed)
}

// Whether other tabs have done no more than print, which Undo can't erase.
fn is_as_left() -> Bool {
  @last_saved is some(left) and @store.value == Shop { ..left, printed: @store.value.printed }
}

// Printing isn't a step of Undo.
pub fn note_printed(on: MachineId, sheets: [Turn]) {
  var changed = copy @shop
  changed.note_printed(on, sheets)
  save(changed)
}

// For a press whose meaning comes from what's on the screen, such as which job is next.
pub fn change_as_shown<E>(make_change: fn(edit Shop) fails E) {
  if is_as_shown() { change(make_change) }
}

// If this tab has missed a save, it catches up and says so, and the press should be ignored.
pub fn is_as_shown() -> Bool {
  shown = copy @shop
  catch_up()
  if @shop != shown { say_overtaken() }
  @shop == shown
}

pub fn say_overtaken() {
  toasts.show(
    "Another tab had changed the shop, so nothing was done. This is how it stands now.",
    kind: :warning,
  )
}

// A tab that was frozen hasn't heard what other tabs saved meanwhile.
pub fn catch_up() { @store.read_again() }

task keep_up {
  loop {
    await sleep(5s)
    catch_up()
  }
}

pub fn undo_change() {
  catch_up()
  var earlier = copy @shop, changed = copy @shop
  if not @history.undo(edit earlier) { return }
  changed.revert_to(earlier)
  save(changed)
}

pub fn redo_change() {
  catch_up()
  next = step_ahead() else return
  var before = copy @shop, changed = copy @shop
  match changed.redo(next, clock.read()) {
    :as_it_was => {
      @history.redo(edit before)
      save(changed)
    }
    // This is a new change, since the steps ahead would drop those days.
    :with_new_special_days => {
      @history.record(before)
      save(changed)
    }
    // The step stays ahead, to be redone once the sheet isn't stale.
    :refused(job) => say_stale(job)
  }
}

// The shop that Redo leads to. A History can't show a step without taking it, so this goes there
// and back.
fn step_ahead() -> Shop? {
  var visited = copy @shop
  if not @history.redo(edit visited) { return none }
  next = copy visited
  @history.undo(edit visited)
  next
}

fn say_stale(job: Str) {
  toasts.show(
    "{job}'s sheet has changed since it was printed. Print it again, or press Start.",
    kind: :warning,
  )
}
