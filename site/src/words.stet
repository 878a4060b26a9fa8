// Puts errands into sentences.
import ./deed { Deed }
import ./errand { Item, Wish }
import ./journey { Message }
import ./scene { stop_ms, stop_seconds }
import ./villagers { owner_of }

// The time as the hero's watch shows it, such as 1:05.
pub fn clock_time(ms: Int) -> Text { "{ms / 60_000}:{(ms / 1000 % 60).zero_pad(2)}" }

pub fn signed(points: Int) -> Text {
  if points > 0 { "+{points}" } else { "{points}" }
}

table verb_for(item: Item) -> Str {
  :apple   => "feed the apple to"
  :brush   => "brush"
  :coin    => "leave the coin at"
  :egg     => "turn the egg over"
  :flowers => "plant the flowers at"
  :horn    => "blow the horn"
  :kite    => "fly the kite"
  :letter  => "deliver the letter to"
  :net     => "take the net and grab"
  :quill   => "take the quill and sketch"
  :ribbon  => "tie the ribbon on"
  :tonic   => "drink the tonic"
}

// The part of a request that says when, which has every detail that the hero is judged by.
pub fn cue_words(wish: Wish) -> Text {
  match wish.cue {
    :place(place) => "the {place.words()}"
    :creature(creature) => "the {creature.words()}"
    :meeting(creature, landmark) => "the {creature.words()} at the next {landmark.name}"
    :delay(stops) => {
      due_ms = (wish.told_at + stops) * stop_ms
      "in {stops * stop_seconds} seconds, at {clock_time(due_ms)}"
    }
  }
}

pub fn request(item: Item, wish: Wish) -> Text { "{verb_for(item)} {cue_words(wish)}" }

pub fn heading(item: Item, wish: Wish) -> Text {
  text = request(item, wish)
  text[..1].upper_ascii() + text[1..]
}

// What the hero did with an item, whether or not it was the right moment.
pub fn narration(deed: Deed) -> Text {
  item = deed.item
  :spent(scene) = deed.act else return "Nobody has asked about the {item.name}, so you put it back."
  if item.way == :time { return "You {verb_for(item)}." }
  is_for_creature = item.way == :creature or item.is_for_runaway()
  target = if is_for_creature { scene.creature.words() } else { scene.place.words() }
  "You {verb_for(item)} the {target}."
}

// What a villager says: any chatter, and then the sentence that matters.
pub data Speech { chatter: Text? = none, point: Text }

pub fn speech(item: Item, message: Message) -> Speech {
  match message {
    :asked(wish) => Speech {
      chatter: "While you’re out, hero… {owner_of(item).reason}",
      point: "Please {request(item, wish)}.",
    }
    :canceled => Speech {
      chatter: "Wait, hero! {owner_of(item).second_thought}",
      point: "Never mind about the {item.name}. Leave that errand undone.",
    }
    :changed(wish) => Speech {
      chatter: "Wait, hero! I had it all wrong. Forget what I told you before.",
      point: "Instead, {request(item, wish)}.",
    }
    :too_late(purpose) => Speech {
      point: "Oh, hero! I came to {purpose.name} that errand, but you’ve already used the "
        + "{item.name}. What’s done is done.",
    }
  }
}
