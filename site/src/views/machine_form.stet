import unicode
import ../dialogs
import ../problem { Problem, problem_with }
import ../rules/job { Minutes }
import ../rules/machine { Machine }
import ../rules/tooling { Pocket, ToolId }
import ../state
import ../subject { Subject }
import ../words
import ./controls { FormDialog }

type Capacity = Int where 1 <= it <= 400, "A machine has from 1 to 400 pockets."

pub view MachineForm(initial: Machine?) {
  var name: Text = initial?.name else ""
  var swap_minutes: Minutes? = initial?.swap_minutes else 10
  var capacity = Capacity.of(initial?.pockets.size else 10)

  // This never shrinks, so typing 1 on the way to 12 doesn't empty any pockets.
  var pockets: List<Pocket> = initial?.pockets else []
  var locked_pockets = Set.of(initial?.locked_pockets() else [])
  var problem: Problem? = none
  live shown =
    List.filled_by(@capacity else 0, at => if at < @pockets.size { @pockets[at] } else { none })

  fn fill(at: Int, tool: Pocket) {
    @pockets.grow_to(at + 1, none)
    @pockets[at] = tool
    set_lock(at, false)
  }

  fn set_lock(at: Int, is_locked: Bool) {
    if is_locked { _ = @locked_pockets.add(at) } else { _ = @locked_pockets.swap_remove(at) }
  }

  fn save() {
    trimmed: Text = unicode.trim(@name)
    if trimmed.is_empty() { fail Problem("Give the machine a name.") }
    if @capacity is none { fail Problem("Say how many pockets it has.") }
    minutes = @swap_minutes else fail Problem("Say how long a swap takes.")
    if @shown.any(pocket => pocket is some(tool) and state.shop.tool(tool) is none) {
      fail Problem(words.crib_refusal(:tool_is_gone))
    }

    var locked = List<ToolId>()
    for at, pocket in @shown {
      if pocket is some(tool) and @locked_pockets.has(at) { locked.push(tool) }
    }

    state.change(shop => {
      id = initial?.id else shop.new_id()
      shop.save_machine(id, trimmed, minutes, @shown, locked: locked)
    }) catch refusal {
      fail Problem(words.refusal(refusal))
    }

    dialogs.close()
  }

  fn delete() {
    id = initial?.id else return
    state.change(shop => shop.remove_machine(id))
    dialogs.close()
  }

  <FormDialog
    title={if initial is none { "New machine" } else { "Edit machine" }}
    subject={initial.map(it => Subject.machine(it.id))}
    problem={@problem}
    can_delete={initial is not none}
    on.save={@problem = problem_with(() => save())}
    on.delete={delete()}
  >
    <label>"Name" <input autofocus value={edit @name}/></label>
    <div class="fields">
      <label>"Pockets" <input inputmode="numeric" value={edit @capacity}/></label>
      <label>"Minutes per swap" <input inputmode="numeric" value={edit @swap_minutes}/></label>
    </div>
    <fieldset class="pockets">
      <legend>"What's in it right now"</legend>
      for at, pocket in @shown key at {
        <PocketField
          number={at + 1}
          pocket={pocket}
          is_locked={@locked_pockets.has(at)}
          on.pick={fill(at, value)}
          on.lock={set_lock(at, value)}
        />
      }
    </fieldset>
  </FormDialog>
}

view PocketField(number: Int, pocket: Pocket, is_locked: Bool, on.pick: Pocket, on.lock: Bool) {
  <div class="pocket">
    <label class="holds">
      <span>{number}</span>
      <select aria-label="Pocket {number}" value={pocket} on.change={on.pick(value)}>
        <option value="">"Empty"</option>
        for tool in state.shop.tools key tool.id { <option value={tool.id}>{tool.label()}</option> }
      </select>
    </label>
    <label>
      <input
        type="checkbox"
        aria-label="Pocket {number} Locked"
        checked={is_locked}
        disabled={pocket is none}
        on.change={on.lock(checked)}
      />
      "Locked"
    </label>
  </div>
}
