import icons { Icon }
import widgets/toasts
import widgets/tooltips
import ./rules/colors { Side }
import ./state/hand
import ./state/session
import ./views/baths { Baths }
import ./views/bench { Bench }
import ./views/board { Board }
import ./views/caption { Caption }
import ./views/new_cloth { NewCloth }
import ./views/patch_card { PatchCard }
import ./views/scores { Forecast, ScoreCard }

view Page() {
  var is_setting_up = false

  <main class="dark workshop">
    <header class="masthead">
      <h1>"Wax " <i>"before the"</i> " Dye"</h1>
    </header>
    <nav class="menu">
      <button class="ghost" aria-label="New cloth" on.click={@is_setting_up = true}>
        <Icon name={icons.scissors}/><span>"New cloth"</span>
      </button>
    </nav>
    <Baths/>
    <div class="left">
      for side in Side.all { <ScoreCard side={side}/> }
      if not session.game.is_boiled { <Forecast/> }
    </div>
    <div class="table"><Board/><Caption/></div>
    <div class="right"><Bench/><PatchCard spot={hand.last_spot}/></div>
    if @is_setting_up { <NewCloth on.close={@is_setting_up = false}/> }
    <toasts.ToastList/>
    <tooltips.Tooltips/>
  </main>
}
