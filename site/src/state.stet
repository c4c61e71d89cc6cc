// The shop as it's saved in the browser, its plans, and the history for Undo.
import storage
import extra/undo
import widgets/toasts
import ./clock
import ./rules/example { example_shop }
import ./rules/plan { Plan }
import ./rules/shop { Shop }

var example = example_shop(clock.read())

live store = storage.slot(
  "shop",
  @example,
  from_text: Shop.read,
  area: :unsent,
  on.outside_change: @history.clear(),
)

var history = undo.History<Shop>.new(max_steps: 200)

pub live shop = @store.value
pub live is_unreadable = @store.is_unreadable
pub live now = @shop.shift.work_minute(clock.now)
pub live plans = @shop.plans(@now)
pub live turns = @plans.flat_map(plan => plan.turns())
pub live can_undo = @history.can_undo()
pub live can_redo = @history.can_redo()

// Saves a change as one step of Undo. If the change fails, nothing is saved.
pub fn change<R: Owned, E>(make_change: fn(edit Shop) -> R fails E) -> R {
  catch_up()
  var changed = copy @shop
  answer = make_change(edit changed)
  if changed == @shop { return answer }

  // A shop that contradicts itself wouldn't load again, and all the work in it would be lost.
  if not changed.is_consistent() { panic("this change would damage the shop") }
  @history.record(@shop)
  @store.set(changed)
  answer
}

// For a press whose meaning comes from what's on the screen, such as which job is next.
pub fn change_as_shown<E>(make_change: fn(edit Shop) fails E) {
  shown = copy @shop
  catch_up()
  if @shop == shown { return change(make_change) }
  toasts.show(
    "Another tab had changed the shop, so nothing was done. This is how it stands now.",
    kind: :warning,
  )
}

// A tab that was frozen hasn't heard what other tabs saved meanwhile.
pub fn catch_up() { @store.read_again() }

task keep_up {
  loop {
    await sleep(5s)
    catch_up()
  }
}

pub fn undo_change() {
  catch_up()
  var restored = copy @shop
  if @history.undo(edit restored) { @store.set(restored) }
}

pub fn redo_change() {
  catch_up()
  var restored = copy @shop
  if @history.redo(edit restored) { @store.set(restored) }
}
