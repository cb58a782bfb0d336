// A plan of the street on which the columns can be dragged.
import ../rules/candidate { Candidate }
import ../rules/light { all_working }
import ../rules/street { Column, Metres, Street }
import ../rules/survey { Survey }
import ../state/desk
import ../words/units
import ./columns { move_column }
import ./strip { Strip }

// A drag is only drawn until the pointer is let go, and then it's saved as one change.
data Drag { from: Column, to: Column, pressed_at: F64 }

// A column stops at the ends of the street.
fn shifted(column: Column, metres: Int, street: Street) -> Column {
  position = (column.position + Metres(metres)).clamp(0, Metres(street.layout.length))
  Column { ..column, position }
}

// It's none if the column can't go there.
fn dragged(street: Street, drag: Drag?) -> Street? {
  held = try drag
  var moved = copy street
  moved.move(held.from, held.to) catch _ { return none }
  moved
}

pub view ColumnPlan(candidate: Candidate) {
  var drag: Drag? = none
  live shown = dragged(desk.street, @drag) else desk.street
  live fitted = if @drag is some(held) {
    Candidate { ..candidate, lanterns: candidate.lanterns.with_column_moved(held.from, held.to) }
  } else {
    candidate
  }

  live survey = Survey(@shown, @fitted, all_working)

  fn drag_to(pointer: PointerEvent) {
    held = @drag else return
    share = (pointer.client_x - held.pressed_at) / pointer.width
    metres = (share * F64(desk.street.layout.length)).round().to_int() else return
    next = Drag { ..held, to: shifted(held.from, metres, desk.street) }
    if dragged(desk.street, next) is not none { @drag = next }
  }

  fn drop() {
    held = @drag.take() else return
    move_column(held.from, held.to)
  }

  <div
    class="plan"
    on.pointermove={drag_to(event)}
    on.pointerup={drop()}
    on.pointercancel={@drag = none}
    on.keydown.escape={@drag = none}
  >
    <Strip
      street={@shown}
      candidate={@fitted}
      night={all_working}
      survey={@survey}
      minimum={desk.brief.minimum}
      orientation={:level}
    >
      view marker(column) {
        number = @shown.number_of(column)
        // Having an on.pointermove, even an empty one, makes the button hold the pointer. The moves
        // then bubble to the plan's handler even once the pointer has left the plan.
        <button
          class="lamp"
          aria-label="Move column {number}"
          on.pointerdown={
            if event.button == 0 {
              @drag = Drag { from: column, to: column, pressed_at: event.client_x }
            }
          }
          on.pointermove={}
          on.keydown.left.prevent={move_column(column, shifted(column, -1, @shown))}
          on.keydown.right.prevent={move_column(column, shifted(column, 1, @shown))}
        >
          "{number}"
        </button>
        if @drag?.to == column {
          <span class="readout side-{column.side.name}">{units.metres(column.position)}</span>
        }
      }
    </Strip>
  </div>
}
