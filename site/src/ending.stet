// The journey's end.
import ./art/hero { Hero }
import ./art/landscape { Landscape }
import ./art/portraits { VillagerPortrait }
import ./bill { Bill }
import ./challenge
import ./epilogue
import ./errand { Outcome }
import ./game
import ./logbook { Logbook }
import ./past_journeys { PastJourneys, SaveFailure }
import ./recall_bars { RecallBars }
import ./renown { rank_of }
import ./report { errands_that_ended, recalls_of }
import ./saved_record
import ./share { Share }
import ./villagers { owner_of }
import ./words

pub view Ending() {
  live recalls = recalls_of(game.journey)
  live earned = renown.at_castle(game.conduct, game.journey)

  // The buttons are at the top, away from fingers that are still tapping Left and Right.
  <header class="arrival">
    <Landscape walked_ms={0} progress={1.0}>
      <g transform="translate(0 370) scale(0.8)"><Hero walked_ms={0}/></g>
    </Landscape>
    <hgroup>
      <p>"Journey’s end · {game.route.title()}"</p>
      <h1 tabindex="-1" autofocus>{epilogue.verdict(@recalls)}</h1>
      <p class="renown">"{@earned} renown · {rank_of(@earned, game.route.length).title}"</p>
    </hgroup>
    <div class="choices">
      <button class="primary" on.click={game.set_out_on_new_road(game.route.length)}>
        "Walk a new road"
      </button>
      <button on.click={game.go_home()}>"Back to the village"</button>
    </div>
  </header>
  <div class="sheet">
    <BestAndFriend earned={@earned}/>
    <SaveFailure/>
    <section class="this-journey" aria-label="This journey">
      <RecallBars recalls={@recalls}/>
      <Outcomes/>
      <RoadFigures/>
    </section>
    <Bill lines={renown.bill(game.conduct, game.journey)}/>
    <DeadErrands/>
    <Logbook journey={game.journey}/>
    <Share route={game.route} to_beat={if game.standing == :practice { none } else { @earned }}/>
    <PastJourneys fewest={2}/>
  </div>
}

// How this walk compares with the player's best, and with the friend who sent the link.
view BestAndFriend(earned: Int) {
  <div class="standing">
    match game.standing {
      :practice => <p>"You’d walked this road before, so this was practice."</p>
      :new_best => <p>"A new best!"</p>

      // The best may be forgotten, or beaten in another tab, while this is on show.
      :no_better => if saved_record.bests.get(game.route.length) is some(best) {
        <p>"Your best is {best}."</p>
      }
    }
    if game.standing != :practice and game.to_beat is some(to_beat) {
      <p>{challenge.verdict(earned, to_beat)}</p>
    }
  </div>
}

view Outcomes() {
  <dl class="outcomes">
    for outcome in Outcome.all {
      count = errands_that_ended(game.journey, outcome).size
      <div class="ended-{outcome.name}" class.nil={count == 0}>
        <dt>{outcome.label}</dt>
        <dd>"{count}"</dd>
      </div>
    }
  </dl>
}

view RoadFigures() {
  signs = game.signposts.counts
  strays = game.journey.stray_count

  <p class="figures">
    "You sorted {signs.correct} of {signs.total()} signs, with a best streak of {signs.best_streak}, "
    "and took {game.glance_count.with_noun("look", "looks")} at your watch."
    if strays > 0 {
      " You made {strays.with_noun("grab", "grabs")} for something that nobody had asked about."
    }
  </p>
}

view DeadErrands() {
  live haunting = errands_that_ended(game.journey, :wrongly_done)

  <section class="dead">
    <h2>"Dead errands that you still did"</h2>
    if @haunting.is_empty() {
      <p>"None. You never did what you’d been told to forget."</p>
    } else {
      <ul>
        for errand in @haunting key errand.item {
          <li>
            <VillagerPortrait owner={errand.item}/>
            <div>
              <strong>{words.heading(errand.item, errand.first)}</strong>
              <p>
                "{owner_of(errand.item).name}: “{epilogue.remark(game.journey, errand) else ""}”"
              </p>
            </div>
          </li>
        }
      </ul>
    }
  </section>
}
