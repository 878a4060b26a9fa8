// A villager who has stopped the hero. The road waits until they've been heard.
import ./art/portraits { CuePortrait, ItemPortrait, VillagerPortrait }
import ./errand { Item }
import ./journey { Message }
import ./road_dialog { RoadAlertDialog }
import ./villagers { owner_of }
import ./words

// A request is only told once, so a key that was meant for the road mustn't wave it away.
const shortest_hearing = 700ms

pub view Visitor(item: Item, message: Message, is_first: Bool, on.finish) {
  var can_leave = false

  task listen {
    await sleep(shortest_hearing)
    @can_leave = true
  }

  // The browser scrolls to the focus, which may leave the request out of view.
  task show_request { Window.scroll_into_view("point") }

  fn leave() {
    if @can_leave { on.finish() }
  }

  // Space presses a button when it's let go, which may be after the hearing.
  fn press(event: KeyEvent) {
    if event.key == " " and not @can_leave { event.prevent_default() }
  }

  speech = words.speech(item, message)

  <RoadAlertDialog
    class="parchment visitor"
    aria-labelledby="speaker"
    aria-describedby="speech"
    on.close={leave()}
    on.keydown={press(event)}
  >
    <header>
      <VillagerPortrait owner={item}/>
      <h2 id="speaker">{owner_of(item).name}</h2>
      match message {
        :asked(_) => {}
        :canceled => <span class="stamp">"Canceled"</span>
        :changed(_) => <span class="stamp">"Changed"</span>
        :too_late(_) => <span class="stamp">"Too late"</span>
      }
    </header>
    <div id="speech">
      if speech.chatter is some(chatter) { <p class="chatter">{chatter}</p> }
      <p id="point" class="point">{speech.point}</p>
    </div>
    <Rebus item={item} message={message}/>
    if is_first {
      <p class="hint">"Nobody will remind you. When the moment comes, open your satchel."</p>
    }
    <button class="primary" autofocus aria-disabled={not @can_leave} on.click={leave()}>
      match message {
        :asked(_) | :changed(_) => "I’ll remember"
        :canceled => "I’ll forget it"
        :too_late(_) => "Walk on"
      }
    </button>
  </RoadAlertDialog>
}

// The same request in pictures.
view Rebus(item: Item, message: Message) {
  <div class="rebus" aria-hidden="true">
    <span class="item" class.crossed={message == :canceled}>
      <ItemPortrait item={item}/>
    </span>
    match message {
      :asked(wish) | :changed(wish) => { "→" <CuePortrait cue={wish.cue}/> }
      :canceled | :too_late(_) => {}
    }
  </div>
}
