import widgets/toasts
import ./views/clock { ClockBar }
import ./views/dresser { Dresser }

view Page() {
  <main class="light">
    <header class="masthead">
      <hgroup>
        <h1>"The Jar " <em>"and the"</em> " Loaf"</h1>
        <p>"Feed three sourdough starters, then slice a loaf to see what you raised."</p>
      </hgroup>
    </header>
    <ClockBar/>
    <Dresser/>
    <toasts.ToastList/>
  </main>
}
