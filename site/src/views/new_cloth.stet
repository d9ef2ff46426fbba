// Sets up the next game.
import widgets/dialog
import ../rules/colors { Side }
import ../rules/designs { Design }
import ../rules/game { Pins }
import ../rules/grid
import ../rules/history { Computer }
import ../rules/opponent { Skill }
import ../rules/shares { Sharing }
import ../state/session
import ./swatch { Swatch }

pub view NewCloth(on.close) {
  var sharing = session.setup.sharing
  var pins = session.setup.pins

  // This is none for a game against a friend.
  var skill = session.setup.computer?.skill
  var side = if session.setup.is_person(:circle) { Side.circle } else { Side.diamond }
  var computer_opens = false
  var design = session.setup.design

  fn begin() {
    computer = @skill.map(skill => Computer { side: @side.other(), skill })
    opener = if computer is not none and @computer_opens { @side.other() } else { @side }
    if session.begin(@sharing, @pins, @design, computer, opener) { on.close() }
  }

  <dialog.Dialog aria-label="A new cloth" on.close={on.close()}>
    <form on.submit={begin()}>
      <div class="choices">
        <h2>"A new cloth"</h2>
        <div class="pair">
          <fieldset>
            <legend>"The colors"</legend>
            for choice in Sharing.all {
              <Choice
                group="sharing"
                label={choice.label}
                is_chosen={@sharing == choice}
                on.choose={@sharing = choice}
              >
                <small>{gist_of(choice)}</small>
              </Choice>
            }
          </fieldset>
          <fieldset>
            <legend>"The pins"</legend>
            for choice in Pins.all {
              <Choice
                group="pins"
                label={choice.label}
                is_chosen={@pins == choice}
                on.choose={@pins = choice}
              >
                <small>{hold_of(choice)}</small>
              </Choice>
            }
          </fieldset>
        </div>
        <fieldset>
          <legend>"Play against"</legend>
          for choice in Skill.all {
            <Choice
              group="opponent"
              label={choice.label}
              is_chosen={@skill == choice}
              on.choose={@skill = choice}
            >
              <small>{temper_of(choice)}</small>
            </Choice>
          }
          <Choice
            group="opponent"
            label="A friend"
            is_chosen={@skill is none}
            on.choose={@skill = none}
          >
            <small>"On this screen"</small>
          </Choice>
        </fieldset>
        <div class="pair">
          <fieldset>
            <legend>
              if @skill is none { "The side that opens" } else { "Your side" }
            </legend>
            for choice in Side.all {
              <Choice
                group="side"
                label={@sharing.name_of(choice)}
                is_chosen={@side == choice}
                on.choose={@side = choice}
              >
                if @sharing == :fixed {
                  <span class="targets">
                    for color in choice.fixed_targets { <Swatch color={color}/> }
                  </span>
                } else if @skill is none {
                  <small>"{@sharing.name_of(choice.other())} picks first"</small>
                }
              </Choice>
            }
          </fieldset>
          if @skill is not none {
            <fieldset>
              <legend>"Who opens"</legend>
              for choice in [false, true] {
                <Choice
                  group="opener"
                  label={if choice { "The computer" } else { "You" }}
                  is_chosen={@computer_opens == choice}
                  on.choose={@computer_opens = choice}
                >
                  if @sharing == :drafted {
                    <small>
                      if choice { "You pick first" } else { "It picks first" }
                    </small>
                  }
                </Choice>
              }
            </fieldset>
          }
        </div>
        <fieldset class="designs">
          <legend>"The design that's already in wax"</legend>
          for choice in Design.all {
            <Choice
              group="design"
              label={choice.label}
              is_chosen={@design == choice}
              on.choose={@design = choice}
            >
              <Thumbnail design={choice}/>
              <small>{choice.meaning}</small>
            </Choice>
          }
        </fieldset>
        <p class="muted">"The order of the baths is drawn by lot."</p>
      </div>
      <footer>
        if session.is_under_way {
          <p class="muted">"The game that's under way will be lost."</p>
        }
        <button type="button" on.click={on.close()}>"Cancel"</button>
        <button class="primary">"Begin"</button>
      </footer>
    </form>
  </dialog.Dialog>
}

table gist_of(sharing: Sharing) -> Str {
  :fixed   => "One dye against two"
  :drafted => "Pick your own three"
}

table hold_of(pins: Pins) -> Str {
  :long  => "Hold until the bath"
  :short => "For a tug of war"
}

table temper_of(skill: Skill) -> Str {
  :apprentice => "Easygoing"
  :artisan    => "Careful"
  :master     => "Thinks ahead"
}

view Choice(group: HtmlName, label: Str, is_chosen: Bool, on.choose, children: view()) {
  <label class="choice">
    <input
      type="radio"
      name={group}
      aria-label={label}
      checked={is_chosen}
      on.change={on.choose()}
    />
    <b>{label}</b>
    children()
  </label>
}

view Thumbnail(design: Design) {
  <svg viewBox="-0.4 -0.4 9.8 9.8" aria-hidden="true">
    for spot, is_waxed in design.wax() key spot {
      if is_waxed {
        <rect x={grid.column_of(spot)} y={grid.row_of(spot)} width="1" height="1" rx="0.3"/>
      }
    }
  </svg>
}
