// Small pieces that several screens use.
import icons { Icon }
import widgets/dialog
import ../dialogs
import ../problem { Problem, problem_with }
import ../state
import ../subject { Subject }

pub view IconButton(label: Str, icon: icons.Drawing, ...button) {
  <button type="button" class="ghost icon" aria-label={label} data-tip={label} ...>
    <Icon name={icon}/>
  </button>
}

pub view ProblemAlert(problem: Problem?) {
  if problem is some(it) { <p class="alert danger" role="alert">{it.message}</p> }
}

// A click outside doesn't close it, so that a half-filled form isn't lost by accident. `subject`
// is none if the form makes something new.
pub view FormDialog(
  title: Str,
  subject: Subject?,
  problem: Problem?,
  submit: Str = "Save",
  can_delete: Bool = false,
  on.save,
  on.delete,
  children: view(),
) {
  var opened_on = copy state.shop
  var conflict: Problem? = none

  fn is_up_to_date() -> Bool {
    state.catch_up()
    @conflict = problem_with(() => subject?.check_unchanged(@opened_on, state.shop))
    @conflict is none
  }

  <dialog.AlertDialog aria-label={title} class="form-dialog" on.close={dialogs.close()}>
    <form on.submit={if is_up_to_date() { on.save() }}>
      <h2>{title}</h2>
      children()
      <ProblemAlert problem={@conflict else problem}/>
      <footer>
        if can_delete {
          <button type="button" class="ghost delete" on.click={if is_up_to_date() { on.delete() }}>
            "Delete"
          </button>
        }
        <button type="button" on.click={dialogs.close()}>"Cancel"</button>
        <button class="primary">{submit}</button>
      </footer>
    </form>
  </dialog.AlertDialog>
}
