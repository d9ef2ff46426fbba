import widgets/toasts
import ./rules/colors { Side }
import ./state/session
import ./views/baths { Baths }
import ./views/bench { Bench }
import ./views/board { Board }
import ./views/scores { Forecast, ScoreCard }

view Page() {
  <main class="dark workshop">
    <header class="masthead">
      <h1>"Wax " <i>"before the"</i> " Dye"</h1>
    </header>
    <Baths/>
    <div class="left">
      for side in Side.all { <ScoreCard side={side}/> }
      if not session.game.is_boiled { <Forecast/> }
    </div>
    <div class="table"><Board/></div>
    <div class="right"><Bench/></div>
    <toasts.ToastList/>
  </main>
}
