// A machinist's board, which orders the jobs at each machine and works out the swaps between them.
import icons { Icon }
import widgets/toasts
import widgets/tooltips
import ./state
import ./views/board { Board }
import ./views/overview { Overview }

view Page() {
  <div class="app">
    <header class="top dark">
      <h1><Icon name={icons.refresh_cw}/>"Changeover"</h1>
      <div class="actions">
        <button
          class="ghost icon"
          aria-label="Undo"
          data-tip="Undo"
          disabled={not state.can_undo}
          on.click={state.undo_change()}
        >
          <Icon name={icons.undo_2}/>
        </button>
        <button
          class="ghost icon"
          aria-label="Redo"
          data-tip="Redo"
          disabled={not state.can_redo}
          on.click={state.redo_change()}
        >
          <Icon name={icons.redo_2}/>
        </button>
      </div>
    </header>
    <main><Overview/><Board/></main>
    <toasts.ToastList/>
    <tooltips.Tooltips/>
  </div>
}
