// The row with Undo, Redo and Start over, in play and in the workshop.
import icons { Icon }

// The children are buttons that come first.
pub view UndoTools(
  can_undo: Bool,
  can_redo: Bool,
  can_start_over: Bool,
  children: view(),
  on.undo,
  on.redo,
  on.start_over,
) {
  <div class="tools">
    children()
    <button class="glass" disabled={not can_undo} on.click={on.undo()}>
      <Icon name={icons.undo_2}/>"Undo"
    </button>
    <button class="glass icon" aria-label="Redo" disabled={not can_redo} on.click={on.redo()}>
      <Icon name={icons.redo_2}/>
    </button>
    <button class="glass" disabled={not can_start_over} on.click={on.start_over()}>
      "Start over"
    </button>
  </div>
}
