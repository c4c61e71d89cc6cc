// What concerns the shop as a whole: its hours, its backups, and starting over.
import icons { Icon }
import widgets/menus
import ../clock
import ../dialogs
import ../rules/example { example_shop }
import ../rules/shop { Shop }
import ../state
import ./backup
import ./controls { IconButton }

pub view ShopMenu() {
  <menus.Menu aria-label="Shop" class="ghost icon">
    view label() { <Icon name={icons.settings}/> }
    <menus.MenuItem on.click={dialogs.show(:hours)}>"Hours and rate…"</menus.MenuItem>
    <menus.MenuItem on.click={dialogs.show(:special_days)}>"Special days…"</menus.MenuItem>
    <menus.MenuItem on.click={dialogs.show(:backup)}>"Backups…"</menus.MenuItem>
    <menus.MenuItem on.click={start_empty()}>"Start an empty shop…"</menus.MenuItem>
    <menus.MenuItem on.click={load_example()}>"Load the example…"</menus.MenuItem>
  </menus.Menu>
}

fn start_empty() {
  empty = Shop {
    ..Shop.empty(),
    shift: state.shop.shift,
    hourly_rate: state.shop.hourly_rate,
    latest_stay: state.shop.latest_stay,
  }

  backup.replace_shop(empty, "Replace this shop with an empty one?")
}

fn load_example() {
  backup.replace_shop(example_shop(clock.read()), "Replace this shop with the example?")
}

pub view ShopNotice() {
  if state.is_unreadable {
    <p class="alert danger notice" role="alert">
      "The saved shop couldn't be read, so this is the example. Restore a backup from the gear menu."
    </p>
  } else if state.shop.is_example {
    <aside class="notice">
      <p>
        <strong>"This is an example shop."</strong>
        " Drag a card, apply a suggestion, or see what the rush job would cost. Amber tools have to be swapped in."
      </p>
      <button class="link" on.click={start_empty()}>"Start my own shop"</button>
      <IconButton
        label="Hide this note"
        icon={icons.x}
        on.click={state.change(shop => shop.is_example = false)}
      />
    </aside>
  } else if state.shop.machines.is_empty() {
    <aside class="empty">
      <h2>"Start with a machine"</h2>
      <p>"Say how many tools it holds. Then add jobs, and name their tools as you go."</p>
      <button class="primary" on.click={dialogs.show(:machine(none))}>
        "Add your first machine"
      </button>
    </aside>
  }
}
