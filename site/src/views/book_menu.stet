// What can be done to the book as a whole.
import icons { Icon }
import widgets/menus { Menu, MenuItem }
import ../editor

pub view BookMenu() {
  <Menu class="ghost">
    view label() { "Book" <Icon name={icons.chevron_down}/> }
    <MenuItem on.click={editor.open(:client)}>"Client and currency…"</MenuItem>
    <MenuItem on.click={editor.open(:new_client)}>"New client…"</MenuItem>
  </Menu>
}
