// Takes the computer's turns. It shows each move or pick for a moment first, so that it can be
// followed.
import worker
import ../rules/game { Game, Step }
import ../rules/opponent { Skill }
import ../rules/opponent_picks
import ./session
import ./vat

// This leaves the page most of ten seconds in which to think and to show the move.
const patience_with_worker = 2s

pub var intended: Step? = none

task take_turn {
  restart on session.history, vat.is_busy

  @intended = none
  computer = session.setup.computer else return
  if vat.is_busy or session.phase.turn() != computer.side { return }
  game = session.game
  seed = session.history.seed_for_next_move()
  await sleep(500ms)
  @intended = await think(game, computer.skill, seed)
  step = @intended else panic("there's always a move or a pick")
  await sleep(900ms)
  session.take_step(step)
}

// A pick is quick. For a move, a worker keeps the page smooth meanwhile. If one can't be had in
// time, as when the connection has stalled, it's stopped and the page does the thinking itself.
pub fn think(game: Game, skill: Skill, seed: Int) -> Step? {
  if game.phase() is :picking(_) {
    return :pick(try opponent_picks.choose_pick(game, skill, seed))
  }

  answer = await race(
    () => await worker.run(() => opponent.choose_move(game, skill, seed)),
    () => {
      await sleep(patience_with_worker)
      none
    },
  )

  :press(try (answer else opponent.choose_move(game, skill, seed)))
}
