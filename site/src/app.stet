import browser
import icons { Icon }
import widgets/dialog
import widgets/tabs
import widgets/toasts
import ./game { Room }
import ./taps
import ./views/accounts { Accounts }
import ./views/bakery { Bakery }
import ./views/care { Care }
import ./views/chart { Chart }
import ./views/clock { ClockBar }
import ./views/dresser { Dresser }
import ./views/microscope { Microscope }

// The kitchen's claims are about steps. So the saved kitchen changes only by a step, by Undo, or by
// starting over, which has to be agreed to.
claim never uses Storage.set except [game.apply, game.take_back, game.start_over]
claim before game.start_over() { dialog.confirm returned true }

view Page() {
  <main id="top" class="light" on.mount={taps.drop_second_taps(element)}>
    <header class="masthead">
      <hgroup>
        <h1>"The Jar " <em>"and the"</em> " Loaf"</h1>
        <p>"Feed a sourdough starter, let time pass, then bake it to see what you raised."</p>
      </hgroup>
      <tabs.Tabs
        id="rooms"
        aria-label="Rooms"
        items={Room.all}
        selected={game.room}
        on.select={game.enter(value)}
      >
        view label(room) { {room.label} }
      </tabs.Tabs>
      <button class="small" disabled={not game.can_undo} on.click={game.take_back()}>
        <Icon name={icons.undo_2}/>"Undo"
      </button>
    </header>
    <tabs.Panel id="rooms">
      <div>
        if game.is_unreadable {
          <Unreadable/>
        } else {
          match game.room {
            :kitchen => <KitchenRoom/>
            :bakery => <Bakery/>
            :ledger => <Accounts/>
          }
        }
      </div>
    </tabs.Panel>
    <footer class="colophon">
      <small>
        "The species are real and their numbers are invented. Your kitchen is saved in this browser, and waits while you’re away."
      </small>
      <button class="small" on.click={await ask_to_start_over()}>"Start over"</button>
    </footer>
    <dialog.ConfirmDialog/>
    <toasts.ToastList/>
  </main>
}

view KitchenRoom() {
  <ClockBar/>
  <div class="stage">
    <Dresser/>
    <tabs.Panel id="jars"><Care/></tabs.Panel>
  </div>
  <Microscope/>
  <Chart/>
}

view Unreadable() {
  <section class="sheet" role="alert">
    <h2>"Your saved kitchen can’t be read"</h2>
    <p>
      "It may be damaged, or a newer version of this page may have saved it, so try reloading. It will be left as it is unless you start over."
    </p>
  </section>
}

fn ask_to_start_over() {
  game.wait.stop()
  detail =
    "Your starters, loaves and rosettes will be replaced by the three jars that you began with."
  if await dialog.confirm(
    "Start over?",
    detail: detail,
    accept: "Clear the kitchen",
    is_destructive: true,
  ) {
    game.start_over()
  }
}
