// Takes the computer's turns. It shows each move for a moment first, so that it can be followed.
import worker
import ../rules/game { Game, Move }
import ../rules/opponent { Skill }
import ./session
import ./vat

pub var intended: Move? = none

task take_turn {
  restart on session.history, vat.is_busy

  @intended = none
  computer = session.setup.computer else return
  if vat.is_busy or session.phase != :working(computer.side) { return }
  game = session.game
  seed = session.history.seed_for_next_move()
  await sleep(500ms)
  @intended = await think(game, computer.skill, seed)
  move = @intended else panic("there's always a move")
  await sleep(900ms)
  session.take_step(:press(move))
}

// A worker keeps the page smooth meanwhile. If one can't be had, the page does the thinking itself.
pub fn think(game: Game, skill: Skill, seed: Int) -> Move? {
  answer = await worker.run(() => opponent.choose_move(game, skill, seed))
  answer else opponent.choose_move(game, skill, seed)
}
