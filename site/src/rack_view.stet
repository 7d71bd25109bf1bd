// The rack. A click lays a tile at the cursor, and a drag lays it wherever it's dropped.
import random
import extra/sortable/dragging
import ./board_view
import ./hand
import ./keys
import ./rules/move { rack_size }
import ./rules/scoring
import ./session

// The rack's slots, in the order that they're shown.
var order: List<Size> = List.filled_by(rack_size, slot => slot)

pub fn shuffle() {
  var rng = random.new(Random.below(1 << 40))
  rng.shuffle(edit @order)
}

pub view Rack() {
  var held: Size? = none
  live drag = dragging.drag<Size>(
    on.lift: @held = value,
    on.follow: {},
    on.drop: put_down(),
    on.cancel: @held = none,
  )

  task let_go_on_escape {
    run while @held is not none

    await Window.wait_for_key("Escape")
    @drag.stop()
    @held = none
  }

  fn put_down() {
    slot = @held.take() else return
    hand.pin_on(slot, board_view.square_under(@drag.pointer.x, @drag.pointer.y) else return)
    keys.focus_board()
  }

  <div class="rack" class.waiting={not session.is_your_turn} role="group" aria-label="Your rack">
    for slot in @order {
      letter = session.game.rack.get(slot) else continue
      <button
        class="plain tile"
        class.lifted={@held == slot}
        aria-label="Lay {Char(letter)}"
        disabled={hand.draft.holds(slot) or not session.is_your_turn}
        on.pointerdown={@drag.begin(slot, event.handle, on_handle: true)}
        on.click={hand.pin(slot)}
      >
        <TileFace letter={letter}/>
      </button>
    }
  </div>
  if @held is some(slot) and session.game.rack.get(slot) is some(letter) {
    <div class="tile held" style.left="{@drag.pointer.x}px" style.top="{@drag.pointer.y}px">
      <TileFace letter={letter}/>
    </div>
  }
}

view TileFace(letter: u8) {
  <b>"{Char(letter)}"</b>
  <small>"{scoring.value(letter)}"</small>
}
