// The workbench, which has whatever there is to do next.
import browser
import icons { Icon }
import widgets/toasts
import ../rules/advice { advice }
import ../rules/cloth { Tool }
import ../rules/colors { Dye, Side }
import ../rules/grid
import ../rules/motifs { Motif, Turns }
import ../rules/score
import ../rules/verdict { verdict }
import ../state/hand
import ../state/session
import ../state/vat

pub view Bench() {
  <section class="panel bench" aria-label="Workbench" tabindex="-1">
    match session.phase {
      _ if vat.plunge is some(plunge) => <Plunging dye={plunge.dye}/>
      :working(side) => <Working side={side}/>
      :ready_to_dip(dye) => <ReadyToDip dye={dye}/>
      :ready_to_boil => <ReadyToBoil/>
      :boiled => <Boiled/>
    }
  </section>
}

fn whose_move(side: Side) -> Text {
  computer = session.setup.computer else return "{side.label} to move"
  if computer.side == side { "The {computer.skill.name}'s move" } else { "Your move" }
}

view Working(side: Side) {
  <h2 role="status">{whose_move(side)}</h2>
  <p class="advice">{advice(session.advised, session.game.baths, session.game.baths_done())}</p>
  <Tools/>
  <Stamps/>
  <Extras/>
}

view Tools() {
  <div class="tools">
    <div class="segmented" role="group" aria-label="Tool">
      for tool in Tool.all {
        <button aria-pressed={hand.tool == tool} on.click={hand.choose_tool(tool)}>
          <Icon name={if tool == :wax { icons.droplet } else { icons.eraser }}/>
          {tool.label}
        </button>
      }
    </div>
    <button data-tip="Or right-click the cloth" data-tip-keys="T" on.click={hand.turn()}>
      <Icon name={icons.rotate_cw}/>"Turn"
    </button>
  </div>
}

view Stamps() {
  <div class="stamps" role="group" aria-label="Stamps">
    for motif in Motif.all {
      <button
        class="plain"
        aria-pressed={hand.motif == motif}
        disabled={not session.game.has_stamp(motif)}
        on.click={if hand.motif == motif { hand.turn() } else { hand.choose_motif(motif) }}
      >
        <Stamp motif={motif} turns={hand.turns}/>
        <span>{motif.label}</span>
      </button>
    }
  </div>
}

view Extras() {
  <div class="extras">
    <Undo/>
    <button
      class="ghost small"
      disabled={session.mover is none}
      aria-busy={hand.suggest.running}
      on.click={hand.suggest()}
    >
      <Icon name={icons.lightbulb}/>
      "Hint"
    </button>
    if hand.is_resting and hand.move is some(move) {
      <button class="primary small confirm" on.click={hand.press()}>
        "{move.tool.label} at {grid.name_of(move.spot)}"
      </button>
    }
  </div>
}

view Undo() {
  <button class="ghost small" disabled={not session.can_undo} on.click={session.undo()}>
    <Icon name={icons.undo_2}/>"Undo"
  </button>
}

view Stamp(motif: Motif, turns: Turns) {
  offsets = motif.offsets(turns)
  left = middle_of(offsets.map(offset => offset.right)) - 2.1
  top = middle_of(offsets.map(offset => offset.down)) - 2.1

  <svg viewBox="{left} {top} 4.2 4.2" aria-hidden="true">
    for i, offset in offsets key i {
      <rect
        x={F64(offset.right) - 0.46}
        y={F64(offset.down) - 0.46}
        width="0.92"
        height="0.92"
        rx="0.24"
      />
    }
    <circle r="0.17"/>
  </svg>
}

fn middle_of(numbers: [Int]) -> F64 { F64((numbers.min() else 0) + (numbers.max() else 0)) / 2.0 }

view ReadyToDip(dye: Dye) {
  bare = session.game.cloth.count(patch => not patch.is_waxed)

  <h2 role="status">"Time for the {dye.name} bath"</h2>
  <p>
    "{bare.with_noun("bare patch", "bare patches")} will take the dye. The wax keeps it out of the rest."
  </p>
  <button class="primary next" autofocus on.click={vat.immerse(dye)}>"Dip in {dye.name}"</button>
  <div class="extras"><Undo/></div>
}

view Plunging(dye: Dye?) {
  <h2 role="status">
    if dye is some(kind) { "In the {kind.name} bath…" } else { "Boiling off the wax…" }
  </h2>
}

view ReadyToBoil() {
  <h2 role="status">"The dyeing is done"</h2>
  <p>"Boiling lifts the wax, and leaves every dye where it is."</p>
  <button class="primary next" autofocus on.click={vat.immerse(none)}>"Boil the cloth"</button>
}

view Boiled() {
  words = verdict(session.setup, score.tally(session.game.forecast()))

  <h2 role="status">{words.headline}</h2>
  <p>{words.detail}</p>
  <button class="primary next" on.click={session.play_again()}>"Play again"</button>
  <button on.click={await save_picture()}>
    <Icon name={icons.download}/>"Save a picture of it"
  </button>
}

fn save_picture() {
  picture = (await document.element("canvas#cloth").blob("image/png")) else {
    toasts.show("This browser couldn't make the picture.", kind: :error)
    return
  }

  Files.download(File([picture], "batik-{session.setup.design.name}.png", type: "image/png"))
}
