import icons { Icon }
import storage
import worker
import widgets/toasts
import widgets/tooltips
import ./rules/colors { Side }
import ./state/computer
import ./state/hand
import ./state/keys
import ./state/session
import ./state/stray_presses
import ./views/baths { Baths }
import ./views/bench { Bench }
import ./views/board { Board }
import ./views/caption { Caption }
import ./views/guide { Guide }
import ./views/masthead { Masthead }
import ./views/new_cloth { NewCloth }
import ./views/patch_card { PatchCard }
import ./views/scores { Forecast, ScoreCard }

// No handler can write over a game that its tab hasn't seen, by going around `session.save`.
claim never uses Storage.set except [session.save, remember_guide]

// A worker's script may never arrive, so nothing waits for one but `computer.think`.
claim never uses worker.Workers except [computer.think]

live has_read_guide = storage.slot("has_read_guide", false)

fn remember_guide() { @has_read_guide.set(true) }

view Page() {
  var is_setting_up = false
  var is_reading_guide = false

  fn close_guide() {
    @is_reading_guide = false
    remember_guide()
  }

  <main
    class="dark workshop"
    class.drafting={session.phase is :picking(_)}
    on.mount={stray_presses.listen()}
    on.keydown={keys.press(event)}
  >
    <Masthead/>
    <nav class="menu">
      <button class="ghost" aria-label="How to play" on.click={@is_reading_guide = true}>
        <Icon name={icons.book_open}/><span>"How to play"</span>
      </button>
      <button class="ghost" aria-label="New cloth" on.click={@is_setting_up = true}>
        <Icon name={icons.scissors}/><span>"New cloth"</span>
      </button>
    </nav>
    <Baths/>
    <div class="left">
      for side in Side.all { <ScoreCard side={side}/> }
      if not session.game.is_boiled { <Forecast/> }
    </div>
    <div class="table"><Board/><Caption/></div>
    <div class="right"><Bench/><PatchCard spot={hand.last_spot}/></div>
    if @is_setting_up { <NewCloth on.close={@is_setting_up = false}/> }
    if @is_reading_guide or not @has_read_guide.value { <Guide on.close={close_guide()}/> }
    <toasts.ToastList/>
    <tooltips.Tooltips/>
  </main>
}
