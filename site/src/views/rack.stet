// The two tools and the nine stamps.
import icons { Icon }
import ../rules/cloth { Tool }
import ../rules/motifs { Motif, Turns }
import ../state/hand
import ../state/session

pub view Tools() {
  <div class="tools">
    <div class="segmented" role="group" aria-label="Tool">
      for tool in Tool.all {
        <button aria-pressed={hand.tool == tool} on.click={hand.choose_tool(tool)}>
          <Icon name={if tool == :wax { icons.droplet } else { icons.eraser }}/>
          {tool.label}
        </button>
      }
    </div>
    <button data-tip="Or right-click the cloth" data-tip-keys="T" on.click={hand.turn()}>
      <Icon name={icons.rotate_cw}/>"Turn"
    </button>
  </div>
}

pub view Stamps() {
  <div class="stamps" role="group" aria-label="Stamps">
    for motif in Motif.all {
      <button
        class="plain"
        aria-pressed={hand.motif == motif}
        disabled={not session.game.has_stamp(motif)}
        on.click={if hand.motif == motif { hand.turn() } else { hand.choose_motif(motif) }}
      >
        <Stamp motif={motif} turns={hand.turns}/>
        <span>{motif.label}</span>
      </button>
    }
  </div>
}

view Stamp(motif: Motif, turns: Turns) {
  offsets = motif.offsets(turns)
  left = middle_of(offsets.map(offset => offset.right)) - 2.1
  top = middle_of(offsets.map(offset => offset.down)) - 2.1

  <svg viewBox="{left} {top} 4.2 4.2" aria-hidden="true">
    for i, offset in offsets key i {
      <rect
        x={F64(offset.right) - 0.46}
        y={F64(offset.down) - 0.46}
        width="0.92"
        height="0.92"
        rx="0.24"
      />
    }
    <circle r="0.17"/>
  </svg>
}

fn middle_of(numbers: [Int]) -> F64 { F64((numbers.min() else 0) + (numbers.max() else 0)) / 2.0 }
