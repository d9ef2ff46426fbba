import widgets/toasts
import ./views/bench { Bench }
import ./views/board { Board }

view Page() {
  <main class="dark workshop">
    <header class="masthead">
      <h1>"Wax " <i>"before the"</i> " Dye"</h1>
    </header>
    <div class="table"><Board/></div>
    <div class="right"><Bench/></div>
    <toasts.ToastList/>
  </main>
}
