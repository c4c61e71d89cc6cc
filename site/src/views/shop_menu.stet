// What concerns the shop as a whole: its hours, its backups, and starting over.
import icons { Icon }
import widgets/menus
import ../dialogs

pub view ShopMenu() {
  <menus.Menu aria-label="Shop" class="ghost icon">
    view label() { <Icon name={icons.settings}/> }
    <menus.MenuItem on.click={dialogs.show(:hours)}>"Hours and rate…"</menus.MenuItem>
  </menus.Menu>
}
