// The title, and under it a reminder of the house rule if the game has one.
import ../state/session

pub view Masthead() {
  game = session.game

  <header class="masthead">
    <h1>"Wax " <i>"before the"</i> " Dye"</h1>
    if game.pins == :short {
      <p class="house-rule">
        <b>{game.pins.label}</b>
        if game.replies_lift_pins() {
          " hold only against the reply"
        } else if not game.baths_to_come().is_empty() {
          " now hold until the bath"
        }
      </p>
    }
  </header>
}
