// The drawing tools, and their keys.
import icons { Icon }
import widgets/shortcuts { Command }
import ./arranging
import ./hand
import ./logbook
import ./route { StopMenu }
import ./studio
import ./words

type Order = pen | eraser | arrange | words | undo | redo

const commands: List<Command<Order>> = [
  Command { id: :pen, label: "Pen", keys: "p" },
  Command { id: :eraser, label: "Eraser", keys: "e" },
  Command { id: :arrange, label: "Arrange", keys: "a" },
  Command { id: :words, label: "Type words", keys: "t" },
  Command { id: :undo, label: "Undo", keys: "mod+z" },
  Command { id: :redo, label: "Redo", keys: "mod+shift+z" },
  Command { id: :redo, label: "Redo", keys: "mod+y" },
]

var listener = shortcuts.Listener()

pub fn press_key(event: KeyEvent) {
  if hand.tool is :arrange { arranging.press_key(event) }
  order = @listener.press(event, commands) else return
  match order {
    :pen => studio.choose(:pen)
    :eraser => studio.choose(:eraser)
    :arrange => studio.choose(:arrange)
    :words => words.open()
    :undo => studio.step(:back)
    :redo => studio.step(:forward)
  }
}

fn clear() { studio.change((edit next) => next.rub_out(_ => true)) }

pub view Tools() {
  <div class="tools" role="group" aria-label="Tools">
    <ToolButton
      label="Pen"
      data-tip-keys="P"
      aria-pressed={hand.tool is :pen}
      on.click={studio.choose(:pen)}
    >
      <Icon name={icons.pen_line}/>
    </ToolButton>
    <ToolButton
      label="Eraser"
      data-tip-keys="E"
      aria-pressed={hand.tool is :eraser}
      disabled={studio.strokes.is_empty()}
      on.click={studio.choose(:eraser)}
    >
      <Icon name={icons.eraser}/>
    </ToolButton>
    <ToolButton
      label="Arrange"
      data-tip-keys="A"
      aria-pressed={hand.tool is :arrange}
      disabled={studio.strokes.is_empty()}
      on.click={studio.choose(:arrange)}
    >
      <Icon name={icons.move}/>
    </ToolButton>
    <ToolButton label="Type words" data-tip-keys="T" on.click={words.open()}>
      <Icon name={icons.type}/>
    </ToolButton>
    <ToolButton label="Undo" disabled={not logbook.can_undo} on.click={studio.step(:back)}>
      <Icon name={icons.undo_2}/>
    </ToolButton>
    <ToolButton label="Redo" disabled={not logbook.can_redo} on.click={studio.step(:forward)}>
      <Icon name={icons.redo_2}/>
    </ToolButton>
    <ToolButton label="Clear this sky" disabled={studio.strokes.is_empty()} on.click={clear()}>
      <Icon name={icons.wind}/>
    </ToolButton>
    <StopMenu/>
  </div>
}

pub view ToolButton(label: Str, children: view(), ...button) {
  <button class="ghost icon" aria-label={label} data-tip={label} data-tip-side="top" ...>
    children()
  </button>
}
