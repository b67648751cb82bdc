// Buttons that several screens use.
import icons { Icon }
import ../desk
import ../rules/route { Id }

pub view EntryButtons(id: Id, name: Str, on.open) {
  <div class="entry-buttons">
    <button class="ghost icon small" aria-label="Edit {name}" data-tip="Edit" on.click={on.open()}>
      <Icon name={icons.pencil}/>
    </button>
    <RemoveButton name={name} on.remove={desk.change(book => book.remove(id))}/>
  </div>
}

pub view RemoveButton(name: Str, on.remove) {
  <button
    type="button"
    class="ghost icon small"
    aria-label="Remove {name}"
    data-tip="Remove"
    on.click={on.remove()}
  >
    <Icon name={icons.trash_2}/>
  </button>
}

pub view AddButton(label: Str, ...button) {<button ...><Icon name={icons.plus}/>{label}</button>}
