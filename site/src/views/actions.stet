// The buttons in the top bar, and their keys.
import icons { Icon }
import widgets/shortcuts { Command }
import ../dialogs
import ../draft { JobDraft }
import ../state
import ./controls { IconButton }
import ./shop_menu { ShopMenu }

type Action = undo | redo | add_job | add_rush_job

const commands: List<Command<Action>> = [
  Command { id: Action.undo, label: "Undo", keys: "mod+z" },
  Command { id: Action.redo, label: "Redo", keys: "mod+shift+z" },
  Command { id: Action.add_job, label: "Add job", keys: "j" },
  Command { id: Action.add_rush_job, label: "Rush job", keys: "r" },
]

var listener = shortcuts.Listener()

pub fn press(key: KeyEvent) {
  if dialogs.open is none and @listener.press(key, commands) is some(chosen) { perform(chosen) }
}

fn perform(chosen: Action) {
  match chosen {
    :undo => state.undo_change()
    :redo => state.redo_change()
    :add_job => dialogs.show(:job(JobDraft {}))
    :add_rush_job => dialogs.show(:job(JobDraft { is_rush: true }))
  }
}

pub view Actions() {
  <div class="actions">
    <IconButton
      label="Undo"
      icon={icons.undo_2}
      disabled={not state.can_undo}
      on.click={perform(:undo)}
    />
    <IconButton
      label="Redo"
      icon={icons.redo_2}
      disabled={not state.can_redo}
      on.click={perform(:redo)}
    />
    <ShopMenu/>
    <button data-tip="Add a job" data-tip-keys="J" on.click={perform(:add_job)}>
      <Icon name={icons.plus}/><span class="wording">"Add job"</span>
    </button>
    <button
      class="primary"
      data-tip="Price a rush job"
      data-tip-keys="R"
      on.click={perform(:add_rush_job)}
    >
      <Icon name={icons.zap}/><span class="wording">"Rush job"</span>
    </button>
  </div>
}
