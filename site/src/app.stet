import widgets/tabs
import widgets/toasts
import ./views/care { Care }
import ./views/clock { ClockBar }
import ./views/diary { Diary }
import ./views/dresser { Dresser }
import ./views/microscope { Microscope }

view Page() {
  <main class="light">
    <header class="masthead">
      <hgroup>
        <h1>"The Jar " <em>"and the"</em> " Loaf"</h1>
        <p>"Feed three sourdough starters, then slice a loaf to see what you raised."</p>
      </hgroup>
    </header>
    <ClockBar/>
    <div class="stage">
      <Dresser/>
      <tabs.Panel id="jars"><Care/></tabs.Panel>
    </div>
    <Microscope/>
    <Diary/>
    <toasts.ToastList/>
  </main>
}
