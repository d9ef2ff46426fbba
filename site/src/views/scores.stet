// Each side's targets and score, and a small picture of where the cloth is heading.
import browser
import ../paint/picture
import ../rules/colors { Color, Side }
import ../rules/lens
import ../rules/score
import ../state/hand
import ../state/session
import ../state/viewing
import ./swatch { Swatch }

live tally = score.tally(session.game.forecast())

// The same, if the move that's being lined up were made.
live aimed_forecast =
  session.game.after(if hand.move is some(move) { [:press(move)] } else { [] }).forecast()

live aimed_tally = score.tally(@aimed_forecast)

pub view ScoreCard(side: Side) {
  targets = session.game.shares.targets(side)
  points = @tally.score(side, session.game.shares)
  change = @aimed_tally.score(side, session.game.shares) - points

  <section
    class="panel score {side.name}"
    class.moving={session.phase.turn() == side}
    aria-label={session.setup.name_of(side)}
  >
    <header>
      <div>
        <h2>
          {session.setup.name_of(side)} if session.setup.computer is not none {
            <small>" · {session.setup.player_of(side)}"</small>
          }
        </h2>
        <p>{wish_of(side)}</p>
      </div>
      <strong class="points">"{points}"</strong>
      if change != 0 {
        <span class="change">
          if change > 0 { "+{change}" } else { "−{-change}" }
        </span>
      }
    </header>
    <ul>
      for color in targets {
        <li><Target color={color}/></li>
      }
      for _ in targets.size..3 { <li class="vacant" aria-hidden="true"></li> }
    </ul>
    if not session.game.is_boiled { <LostCause side={side}/> }
  </section>
}

fn wish_of(side: Side) -> Text {
  shares = session.game.shares
  if not shares.is_settled() { return "Holds {shares.targets(side).size} of its 3 colors" }
  if shares.sharing == :drafted { return "Wants its drafted colors" }
  if side == :circle { "Wants one dye only" } else { "Wants exactly two dyes" }
}

view Target(color: Color) {
  <button
    class="plain target"
    aria-pressed={viewing.lens == :reaching(color)}
    on.click={viewing.toggle(:reaching(color))}
  >
    <Swatch color={color}/>
    <b>"{@tally.largest_area(color).size}"</b>
    <span class="name">{color.label}</span>
    <small>
      for dye in session.game.baths.filter(dye => color.has(dye)) { <span>"{dye.name} "</span> }
    </small>
  </button>
}

view LostCause(side: Side) {
  count = lens.spots_in(:given_up_by(side), session.game).size
  patches = count.with_noun("patch", "patches")

  <button
    class="link lost-cause"
    disabled={count == 0}
    aria-pressed={viewing.lens == :given_up_by(side)}
    on.click={viewing.toggle(:given_up_by(side))}
  >
    match (session.setup.is_person(side), count) {
      (true, 0) => "Every patch is in reach"
      (true, _) => "{patches} out of reach"
      (false, 0) => "Has given up on none"
      (false, _) => "Has given up on {patches}"
    }
  </button>
}

pub view Forecast() {
  task paint {
    restart on @aimed_forecast

    await next_draw()
    picture.paint_forecast(document.element("canvas#forecast"), @aimed_forecast)
  }

  <section class="panel forecast">
    <canvas
      id="forecast"
      width="500"
      height="500"
      role="img"
      aria-label="The forecast cloth"
    ></canvas>
    <div>
      <h2>"Forecast"</h2>
      <p>"The boiled cloth, if nobody touched it again. The scores count its outlined areas."</p>
    </div>
  </section>
}
