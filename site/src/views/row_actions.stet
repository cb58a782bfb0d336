// The buttons that end each row of the lists of lanterns and schemes.
import icons { Icon }

pub view RowActions(name: Text, on.open, on.delete) {
  <div class="row-actions">
    <button class="ghost icon small" aria-label="Edit {name}" on.click={on.open()}>
      <Icon name={icons.pencil}/>
    </button>
    <button class="ghost icon small" aria-label="Delete {name}" on.click={on.delete()}>
      <Icon name={icons.trash_2}/>
    </button>
  </div>
}
