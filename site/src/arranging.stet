// What can be done to a selection, and the buttons and keys for that, which come with Arrange.
import browser
import icons { Icon }
import widgets/shortcuts { Command }
import widgets/toasts
import ./hand
import ./logbook
import ./pose { Adjustment }
import ./selection { Selection }
import ./sharing { max_strokes }
import ./sky
import ./studio
import ./tools { ToolButton }

// How far an arrow key moves the selection, in sky units.
const nudge = 10

type Order = select_all | escape | delete | adjust(Adjustment)

const commands: List<Command<Order>> = [
  Command { id: :select_all, label: "Select all", keys: "mod+a" },
  Command { id: :escape, label: "Select nothing", keys: "escape" },
  Command { id: :delete, label: "Delete", keys: "delete" },
  Command { id: :delete, label: "Delete", keys: "backspace" },
  Command { id: :adjust(:smaller), label: "Smaller", keys: "-" },
  Command { id: :adjust(:larger), label: "Larger", keys: "plus" },
  Command { id: :adjust(:larger), label: "Larger", keys: "shift+plus" },
  Command { id: :adjust(:larger), label: "Larger", keys: "=" },
  Command { id: :adjust(:shift(-nudge, 0)), label: "Move left", keys: "left" },
  Command { id: :adjust(:shift(nudge, 0)), label: "Move right", keys: "right" },
  Command { id: :adjust(:shift(0, -nudge)), label: "Move up", keys: "up" },
  Command { id: :adjust(:shift(0, nudge)), label: "Move down", keys: "down" },
]

var listener = shortcuts.Listener()

pub fn press_key(event: KeyEvent) {
  // An open menu passes on the keys that it has no use for, such as Backspace.
  if document.active_element?.closest("[role=menu]") is not none { return }
  order = @listener.press(event, commands) else return
  match order {
    :select_all => select_all()
    :escape => hand.abandon_selection()
    :delete => delete_selection()
    :adjust(adjustment) => adjust(adjustment)
  }
}

fn select_all() {
  studio.finish_press()
  hand.select(Selection.all(logbook.drawing))
}

fn adjust(adjustment: Adjustment) {
  selected = studio.finished_selection() else return
  studio.put_down(selected.adjusted(adjustment, sky.lens.limits()))
}

fn duplicate() {
  selected = studio.finished_selection() else return
  if selected.duplicated(sky.lens.limits()) is some(doubled) {
    studio.change((edit next) => next.redraw(doubled.drawing()), selecting: doubled)
  } else {
    total = logbook.drawing.size + selected.count()
    toasts.show("A sky holds {max_strokes} strokes, and that would make {total}.")
  }
}

fn copy_to_new_stop() {
  alone = studio.finished_selection()?.alone() else return
  if not logbook.migration.can_add_stop() { return }
  studio.change((edit next) => {
    next.add_stop()
    next.redraw(alone.drawing())
  }, selecting: alone)
}

fn delete_selection() {
  others = studio.finished_selection()?.others() else return
  studio.change((edit next) => next.redraw(others))
}

pub view SelectionTools() {
  live count = hand.selection?.count() else 0

  <div class="selection-tools" role="group" aria-label="Selection">
    <ToolButton label="Select all" data-tip-keys="Ctrl+A" on.click={select_all()}>
      <Icon name={icons.square_dashed}/>
    </ToolButton>
    <ToolButton
      label="Smaller"
      data-tip-keys="-"
      disabled={@count == 0}
      on.click={adjust(:smaller)}
    >
      <Icon name={icons.minimize_2}/>
    </ToolButton>
    <ToolButton label="Larger" data-tip-keys="+" disabled={@count == 0} on.click={adjust(:larger)}>
      <Icon name={icons.maximize_2}/>
    </ToolButton>
    <ToolButton label="Duplicate" disabled={@count == 0} on.click={duplicate()}>
      <Icon name={icons.copy_plus}/>
    </ToolButton>
    <ToolButton
      label="Copy to a new stop"
      disabled={@count == 0 or not logbook.migration.can_add_stop()}
      on.click={copy_to_new_stop()}
    >
      <Icon name={icons.map_pin_plus}/>
    </ToolButton>
    <ToolButton
      label="Delete"
      data-tip-keys="Del"
      disabled={@count == 0}
      on.click={delete_selection()}
    >
      <Icon name={icons.trash_2}/>
    </ToolButton>
    <p role="status">
      if @count == 0 {
        "Nothing selected"
      } else {
        "{@count.with_noun("stroke", "strokes")} selected"
      }
    </p>
  </div>
}
