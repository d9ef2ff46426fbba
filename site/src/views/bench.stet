// The workbench, which has whatever there is to do next.
import browser
import icons { Icon }
import widgets/toasts
import ../rules/advice { advice }
import ../rules/colors { Dye, Side }
import ../rules/grid
import ../rules/score
import ../rules/verdict { verdict }
import ../state/hand
import ../state/session
import ../state/stray_presses
import ../state/vat
import ./offers { Offers }
import ./rack { Stamps, Tools }

live outcome = verdict(session.setup, session.game.shares, score.tally(session.game.forecast()))

pub view Bench() {
  <section
    class="panel bench"
    aria-label="Workbench"
    tabindex="-1"
    on.keydown={stray_presses.drop_held_space(event)}
  >
    <h2 aria-live="polite">{headline()}</h2>
    match session.phase {
      _ if vat.is_busy => {}
      :picking(_) => <Picking/>
      :working(_) => <Working/>
      :ready_to_dip(dye) => <ReadyToDip dye={dye}/>
      :ready_to_boil => <ReadyToBoil/>
      :boiled => <Boiled/>
    }
  </section>
}

fn headline() -> Text {
  if vat.plunge is some(plunge) {
    return if plunge.dye is some(dye) { "In the {dye.name} bath…" } else { "Boiling off the wax…" }
  }

  match session.phase {
    :picking(side) => whose_turn(side, "pick")
    :working(side) => whose_turn(side, "move")
    :ready_to_dip(dye) => "Time for the {dye.name} bath"
    :ready_to_boil => "The dyeing is done"
    :boiled => @outcome.headline
  }
}

fn whose_turn(side: Side, deed: Str) -> Text {
  computer = session.setup.computer else return "{session.setup.name_of(side)} to {deed}"
  if computer.side == side { "The {computer.skill.name}'s {deed}" } else { "Your {deed}" }
}

view Picking() {
  <Offers/>
  <Extras/>
}

view Working() {
  <p class="advice">{advice(session.advised, session.game)}</p>
  <Tools/>
  <Stamps/>
  <Extras/>
}

view Extras() {
  <div class="extras">
    <Undo/>
    <button
      class="ghost small"
      disabled={not session.is_persons_turn}
      aria-busy={hand.suggest.running}
      on.click={hand.suggest()}
    >
      <Icon name={icons.lightbulb}/>
      "Hint"
    </button>
    if hand.is_resting and hand.move is some(move) {
      <button class="primary small confirm" on.click={hand.press()}>
        "{move.tool.label} at {grid.name_of(move.spot)}"
      </button>
    }
  </div>
}

view Undo() {
  <button
    class="ghost small"
    disabled={not session.can_undo}
    on.click={if not stray_presses.is_repeated_click(event) { session.undo() }}
  >
    <Icon name={icons.undo_2}/>"Undo"
  </button>
}

view ReadyToDip(dye: Dye) {
  bare = session.game.cloth.count(patch => not patch.is_waxed)

  <p>
    "{bare.with_noun("bare patch", "bare patches")} will take the dye. The wax keeps it out of the rest."
  </p>
  <button class="primary next" autofocus on.click={vat.immerse(dye)}>"Dip in {dye.name}"</button>
  <div class="extras"><Undo/></div>
}

view ReadyToBoil() {
  <p>"Boiling lifts the wax, and leaves every dye where it is."</p>
  <button class="primary next" autofocus on.click={vat.immerse(none)}>"Boil the cloth"</button>
}

view Boiled() {
  <p>{@outcome.detail}</p>
  <button class="primary next" on.click={session.play_again()}>"Play again"</button>
  <button on.click={await save_picture()}>
    <Icon name={icons.download}/>"Save a picture of it"
  </button>
}

fn save_picture() {
  picture = (await document.element("canvas#cloth").blob("image/png")) else {
    toasts.show("This browser couldn't make the picture.", kind: :error)
    return
  }

  Files.download(File([picture], "batik-{session.setup.design.name}.png", type: "image/png"))
}
