// The screen on which the hero walks.
import icons { Icon }
import ./art/hero { Hero }
import ./art/items { ItemArt }
import ./art/landscape { Landscape, Passing, Roadside }
import ./art/signs { SignArt }
import ./controls { Controls }
import ./deed_line { DeedLine }
import ./game
import ./pause { Pause }
import ./satchel { Satchel }
import ./scene { stop_ms }
import ./signposts { Mark, Sign, hot_streak }
import ./sound
import ./taps { RoadButton }
import ./visitor { Visitor }
import ./watch { Watch }

pub view Highway() {
  live visit = game.journey.visit

  <div class="highway">
    <Stage/>
    <Tally/>
    if game.is_watch_out { <Watch/> }
    <Corner/>
    <DeedLine/>
    <Controls/>
    match game.halt {
      some(:satchel) => <Satchel/>
      some(:pause) => <Pause/>
      none => {}
    }
    if @visit is some(visit) {
      <Visitor
        item={visit.errand.item}
        message={game.journey.message(visit)}
        is_first={game.journey.stop() == 1}
        on.finish={game.finish_listening()}
      />
    }
  </div>
}

view Corner() {
  <div class="corner">
    <RoadButton move={:mute} aria-label="Mute" aria-pressed={sound.is_muted}>
      <Icon name={if sound.is_muted { icons.volume_x } else { icons.volume_2 }}/>
    </RoadButton>
    <RoadButton move={:pause} aria-label="Pause"><Icon name={icons.pause}/></RoadButton>
  </div>
}

view Stage() {
  live walked_ms = game.journey.elapsed_ms
  live stop = game.journey.stop()
  live scene = game.journey.scene()

  // A pause is free, so it mustn't give time to study the sign or the roadside.
  live is_in_view = game.journey.visit is none and game.halt != :pause

  <Landscape walked_ms={@walked_ms} progress={F64(@walked_ms) / F64(game.journey.total_ms())}>
    if @is_in_view {
      <Passing part={F64(@walked_ms - @stop * stop_ms) / F64(stop_ms)}>
        <Roadside scene={@scene} is_on_left={@stop % 2 == 1}/>
      </Passing>
    }
    <g class="foreground">
      if @is_in_view { <g transform="translate(0 425)"><Signpost/></g> }
      <g transform="translate(0 590)">
        <Hero walked_ms={@walked_ms}/>
        if game.recent_deed is some(deed) {
          <g key={deed.item} class="flourish" aria-hidden="true"><ItemArt item={deed.item}/></g>
        }
      </g>
    </g>
  </Landscape>
}

view Signpost() {
  live sign = game.signposts.sign
  live mark = game.signposts.mark
  live time_left = 1.0 - F64(game.signposts.age_ms) / F64(game.signposts.patience_ms())

  <g
    class="signpost to-{@sign.answer().name}"
    class.sorted={@mark == :correct}
    class.shaken={@mark == :wrong}
    class.gone={@mark == :too_slow}
  >
    <SignArt sign={@sign}/>
  </g>
  <g class="caption" class.scolding={@mark is some(:wrong | :too_slow)}>
    <rect x="-92" y="-42" width="184" height="32" rx="16"/>
    <text y="-20">{caption(@sign, @mark)}</text>
    if @mark is none { <path d="M{-70.0 * @time_left} -3h{140.0 * @time_left}"/> }
  </g>
}

table caption(sign: Sign, mark: Mark?) -> Str {
  _          | some(:wrong)    => "Wrong way!"
  _          | some(:too_slow) => "Too slow!"
  :miles(_)  | _               => "The shorter way"
  :word(_)   | _               => "Trust the word"
  :goblin(_) | _               => "Goblins lie"
}

view Tally() {
  live streak = game.signposts.streak

  <dl class="tally">
    <div><dt>"Renown"</dt><dd>"{game.road_renown}"</dd></div>
    <div class.hot={@streak >= hot_streak}><dt>"Streak"</dt><dd>"{@streak}"</dd></div>
  </dl>
}
