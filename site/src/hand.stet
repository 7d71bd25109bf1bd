// The move that's being laid out: its tiles, its yarn and the cursor. None of this is saved.
import ./disk/camera { Spot }
import ./disk/point { Point }
import ./remarks
import ./rules/draft { Draft }
import ./rules/game { first_corner }
import ./rules/heading { Heading, Side }
import ./rules/hint
import ./rules/move { Move }
import ./rules/square { Square }
import ./rules/verdict
import ./session
import ./viewpoint

pub var draft = Draft(first_corner)
pub live verdict = verdict.judge(session.game, @draft.tiles(session.game))

// No tile is ever laid on a locked blanket.
tested claim if session.lock is not none { @draft.pinned.is_empty() }

// Nor in a match, unless it's your turn.
tested claim if session.contest is not none and not session.is_your_turn {
  @draft.pinned.is_empty()
}

pub live yarns =
  session.contest?.yarns_of(:you) else List.filled_by(session.game.yarn_count(), number => number)

// Unless the player picks another, the newest yarn is the one on the hook.
var chosen_yarn: Int? = none

pub live yarn_in_use =
  @yarns.first_where(number => number == @chosen_yarn) else @yarns[@yarns.size - 1]

// A save that turns unreadable isn't heard as an outside change.
task unpick_when_locked {
  run while session.lock is not none

  unpick_all()
}

pub fn clear() {
  unpick_all()
  remarks.clear()
}

fn unpick_all() {
  while not @draft.pinned.is_empty() { @draft.take_back() }
}

// The next word begins wherever unpicking this one leaves the cursor.
pub fn clear_for_next_word() {
  clear()
  @draft = Draft(@draft.cursor)
}

pub fn reset() {
  @draft = Draft(first_corner)
  remarks.clear()
  take_newest_yarn()
}

pub fn choose_yarn(number: Int) { @chosen_yarn = number }

pub fn take_newest_yarn() { @chosen_yarn = none }

// These two take the cursor along, since the keyboard has no other quick way to bring it. It stays
// with a word that's half laid.
pub fn go_to_word(played: Move) {
  square = played.middle_square()
  if @draft.pinned.is_empty() { @draft.select(session.game, square, rightward(square)) }
  viewpoint.show_word(played)
}

pub fn go_home() {
  if @draft.pinned.is_empty() { @draft = Draft(first_corner) }
  viewpoint.glide_to(viewpoint.home)
}

pub fn give_hint() {
  if session.lock is not none or session.contest is not none { return }
  in_view = viewpoint.camera.squares().sorted_by(((_, frame)) => -frame.scale())
  hinted = hint.suggest(session.game, in_view.map(((square, _)) => square)) else {
    remarks.make(:no_hint)
    return
  }

  @draft = draft.of_move(session.game, hinted)
  remarks.clear()
  viewpoint.show_word(hinted)
}

pub fn tap(square: Square) {
  if square == @draft.cursor.square and @draft.is_untouched() { turn() } else { select(square) }
}

fn select(square: Square) {
  @draft.select(session.game, square, rightward(square))
  show_cursor()
}

fn rightward(square: Square) -> Side { viewpoint.camera.side_facing(square, Point { x: 1.0 }) }

// Which square lies that way depends on the view, so the view has to have caught up.
pub fn step(direction: Point) {
  viewpoint.finish_glide()
  square = @draft.cursor.square
  select(Heading { square, side: viewpoint.camera.side_facing(square, direction) }.ahead().square)
}

pub fn turn() {
  @draft.turn(session.game)
  show_cursor()
}

pub fn pin(slot: Size) {
  if not session.is_your_turn { return }
  @draft.pin(session.game, slot)
  show_cursor()
}

pub fn pin_on(slot: Size, square: Square) {
  if not session.is_your_turn { return }
  is_pinned = @draft.pin_on(session.game, slot, square, rightward(square))
  if is_pinned { remarks.clear() } else { remarks.make(:square_taken) }
  viewpoint.keep_in_view(Spot { square })
}

pub fn spell(letter: u8) {
  if not session.is_your_turn { return }
  is_found = @draft.spell(session.game, letter)
  show_cursor()
  if not is_found { remarks.make(:not_on_rack(letter)) }
}

pub fn take_back() {
  @draft.take_back()
  show_cursor()
}

fn show_cursor() {
  remarks.clear()
  viewpoint.keep_in_view(Spot { square: @draft.cursor.square })
}
