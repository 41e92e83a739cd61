// The three jars, with a tab under each.
import browser
import widgets/tabs
import ../game
import ../paint/brush { Frame, Pen }
import ../paint/shelf
import ../rules/mood { mood_of }
import ../rules/names { JarName }

var motion = shelf.Motion {}

fn paint(pen: Pen, frame: Frame) {
  @motion.follow(game.home, frame.step)
  shelf.paint(pen, game.home, @motion, game.chosen, frame.seconds)
}

pub view Dresser() {
  <div class="dresser">
    <div role="presentation" on.click={game.choose(shelf.jar_at(event.x / event.width))}>
      <canvas
        id="shelf"
        width="1800"
        height="900"
        role="img"
        aria-label="Three jars of starter on a dresser, each with a rubber band round it"
        on.mount={await brush.animate(element, shelf.width, (pen, frame) => paint(pen, frame))}
      ></canvas>
    </div>
    <tabs.Tabs
      id="jars"
      aria-label="Jars"
      items={JarName.all}
      selected={game.chosen}
      on.select={game.choose(value)}
    >
      view label(name) {
        <strong>{name.label}</strong>
        " "
        <small>{mood_of(game.home.jar(name)).label}</small>
      }
    </tabs.Tabs>
  </div>
}
