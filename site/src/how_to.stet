// The rules, as a player needs them.
import ./art/portraits { SatchelPortrait, VillagerPortrait, WatchPortrait }
import ./art/signs { SignArt }
import ./renown { Rank, Reason, least_for }
import ./scene { stop_seconds }
import ./signposts { Board, Miles, Sign, hot_streak }
import ./words

pub view HowTo() {
  <section>
    <h2>"How to be a hero"</h2>
    <ol class="how-to">
      <li>
        <div class="picture"><VillagerPortrait owner={:net}/></div>
        <h3>"Listen once"</h3>
        <p>
          "Villagers stop you with errands, for a place, a creature or a time. Some come back to "
          "change or cancel them."
        </p>
      </li>
      <li>
        <div class="picture"><SatchelPortrait/></div>
        <h3>"Catch the moment"</h3>
        <p>
          "Nothing will tell you when it has come. Open your satchel with " <kbd>"Space"</kbd>
          " and use the right thing. You get one try, but for a moment " <kbd>"Backspace"</kbd>
          " or “Take it back” undoes a slip, for {-Reason.idle_satchel.points} renown."
        </p>
      </li>
      <li>
        <div class="picture"><WatchPortrait/></div>
        <h3>"Mind the time"</h3>
        <p>
          "Glance at your watch with "
          <kbd>"↑"</kbd>
          ". It runs only while you walk, and you have to be less than "
          "{stop_seconds} seconds early or late."
        </p>
      </li>
    </ol>
  </section>
  <section>
    <h2>"Meanwhile, the signs keep coming"</h2>
    <p>"Sort as many as you can, with " <kbd>"←"</kbd> " and " <kbd>"→"</kbd> " or the buttons."</p>
    <ul class="how-to signs">
      <Example sign={:miles(Miles { left: 7, right: 12 })} rule="Take the shorter way"/>
      <Example
        sign={:word(Board { says: :right, points: :left })}
        rule="Trust the word, not the shape"
      />
      <Example sign={:goblin(Board { says: :right, points: :right })} rule="Goblins write lies"/>
    </ul>
  </section>
  <Renown/>
}

view Renown() {
  ranks = Rank.all.filter_map(rank => "{rank.title} from {try least_for(rank)}")

  <section class="scoring">
    <h2>"Win renown"</h2>
    <p>"Errands are paid at the castle. Only your first walk of a road can be a best."</p>
    <ul class="prices">
      for reason in Reason.all {
        <li>
          <strong class.loss={reason.points < 0}>{words.signed(reason.points)}</strong>
          " {reason.one}"
          if reason == :right_sign { ", or +2 from a streak of {hot_streak}" }
        </li>
      }
    </ul>
    <p>
      "Rank goes by renown for each of the road’s errands: {ranks.join(", ")}, and otherwise Page."
    </p>
  </section>
}

view Example(sign: Sign, rule: Str) {
  <li>
    <div class="picture"><svg viewBox="-125 -205 250 160"><SignArt sign={sign}/></svg></div>
    <h3>{rule}</h3>
    <p>"Here, go {sign.answer().name}."</p>
  </li>
}
