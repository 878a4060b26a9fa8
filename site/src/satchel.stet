// The open satchel. It shows the same things in the same order, whatever has been asked.
import widgets/shortcuts { Command }
import ./art/portraits { ItemPortrait, ScenePortrait }
import ./errand { Item }
import ./game
import ./road_dialog { RoadDialog }

// Each item's key is its first letter.
const commands = Item.all.map(item => Command { id: item, label: item.label, keys: item.name[..1] })

pub view Satchel() {
  var listener = shortcuts.Listener()
  live scene = game.journey.scene()

  // The browser scrolls to the focus, which is on the last button.
  task show_where_the_hero_is { Window.scroll("satchel", 0, 0) }

  fn press(event: KeyEvent) {
    if event.repeat { return }
    if @listener.press(event, commands) is some(item) { game.use_item(item) }
  }

  <RoadDialog
    id="satchel"
    class="parchment satchel"
    aria-label="Satchel"
    on.close={game.walk_on()}
    on.keydown={press(event)}
  >
    <header>
      <ScenePortrait scene={@scene}/>
      <div>
        <p class="here">"You stop by {@scene.words()}."</p>
        <h2>"What will you use?"</h2>
      </div>
    </header>
    <div class="items">
      for item in Item.all {
        <button
          aria-label={item.label}
          aria-keyshortcuts={item.label[..1]}
          disabled={game.journey.is_spent(item)}
          on.click={game.use_item(item)}
        >
          <ItemPortrait item={item}/>
          <span><u>{item.label[..1]}</u>{item.label[1..]}</span>
        </button>
      }
    </div>
    <button autofocus on.click={game.walk_on()}>"Nothing, walk on"</button>
  </RoadDialog>
}
