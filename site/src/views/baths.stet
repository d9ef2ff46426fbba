// The order of the baths, with a bead for each move that comes before them.
import icons { Icon }
import ../paint/patterns { look_of }
import ../rules/colors { Dye }
import ../rules/game { moves_in_round }
import ../state/session

pub view Baths() {
  done = session.game.baths_done()

  <ol class="baths" aria-label="The order of the baths">
    for round, dye in session.game.baths key round {
      <li class.done={round < done} aria-current={if round == done { some("step") } else { none }}>
        <Vat dye={dye}/>
        <div>
          <b>{dye.label}</b>
          <Beads round={round}/>
        </div>
      </li>
    }
    <li
      class="boil"
      class.done={session.game.is_boiled}
      aria-current={if session.phase == :ready_to_boil { some("step") } else { none }}
    >
      <Icon name={icons.flame}/>
      <b>"Boil"</b>
    </li>
  </ol>
}

view Vat(dye: Dye) {
  look = look_of(dye.color())

  <svg class="vat" viewBox="0 0 40 36" aria-hidden="true">
    <path d="M3 11C1 28 10 34 20 34S39 28 37 11Z" fill="#8a5a3c"/>
    <path d="M5 24Q20 32 35 24" fill="none" stroke="#5d3a25" stroke-width="1.5"/>
    <ellipse cx="20" cy="11" rx="18" ry="9" fill="#b98558"/>
    <ellipse cx="20" cy="11" rx="15.5" ry="7" fill={look.ground}/>
    <path
      d="M11 10q4-3 9-1"
      fill="none"
      stroke="#ffffff"
      stroke-opacity="0.55"
      stroke-width="1.5"
      stroke-linecap="round"
    />
  </svg>
}

view Beads(round: Int) {
  done = session.game.baths_done()
  total = moves_in_round(round)
  left = if round < done { 0 } else if round == done { session.game.moves_left() } else { total }

  <span class="beads" role="img" aria-label="{left} of {total} moves left">
    for number in 0..total {
      <i class={session.game.side_of_move(number).name} class.spent={number < total - left}></i>
    }
  </span>
}
