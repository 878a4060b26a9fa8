// What each thing that the hero does is worth in renown, and the rank that it all comes to.
import ./errand { Errand, Outcome }
import ./journey { Journey }
import ./report { errands_that_ended }
import ./route { Length }
import ./signposts { SignCounts }

// A hot streak's right signs are worth one more each.
pub table Reason  | points: Int | one: Str                            | many: Str {
  right_sign      | 1           | "right sign"                        | "right signs"
  wrong_sign      | -3          | "wrong sign"                        | "wrong signs"
  slow_sign       | -1          | "sign that ran out"                 | "signs that ran out"
  glance          | -2          | "look at the watch"                 | "looks at the watch"
  idle_satchel    | -5          | "satchel closed with nothing spent" | "satchels closed with nothing spent"
  done            | 100         | "errand done"                       | "errands done"
  rightly_dropped | 50          | "errand rightly dropped"            | "errands rightly dropped"
  wrongly_done    | -50         | "errand wrongly done"               | "errands wrongly done"
}

// All that moves renown on the road. It holds nothing about the errands, so it can't hint at them.
pub data Conduct { signs: SignCounts, glances: Int, idle_satchels: Int }

pub fn Conduct.renown(self) -> Int {
  claim result
    == @signs.correct
      + @signs.hot
      - 3 * @signs.wrong
      - @signs.too_slow
      - 2 * @glances
      - 5 * @idle_satchels

  @lines().sum(line => line.points)
}

// How often one thing happened, and what that came to.
pub data Line { reason: Reason, count: Int, points: Int }

fn line_for(reason: Reason, count: Int, bonus: Int = 0) -> Line {
  Line { reason, count, points: count * reason.points + bonus }
}

fn Conduct.lines(self) -> List<Line> {
  [
    line_for(:right_sign, @signs.correct, bonus: @signs.hot),
    line_for(:wrong_sign, @signs.wrong),
    line_for(:slow_sign, @signs.too_slow),
    line_for(:glance, @glances),
    line_for(:idle_satchel, @idle_satchels),
  ]
}

spec fn pay_for(outcome: Outcome) -> Int {
  match outcome {
    :done => 100
    :rightly_dropped => 50
    :wrongly_done => -50
    :missed | :mistimed => 0
  }
}

spec fn times(reason: Reason, conduct: Conduct, journey: Journey) -> Int {
  errands = journey.road.errands()
  match reason {
    :right_sign => conduct.signs.correct
    :wrong_sign => conduct.signs.wrong
    :slow_sign => conduct.signs.too_slow
    :glance => conduct.glances
    :idle_satchel => conduct.idle_satchels
    :done => errands.count(errand => journey.outcome(errand) == :done)
    :rightly_dropped => errands.count(errand => journey.outcome(errand) == :rightly_dropped)
    :wrongly_done => errands.count(errand => journey.outcome(errand) == :wrongly_done)
  }
}

// Errands are paid only here, at the castle.
pub fn bill(conduct: Conduct, journey: Journey) -> List<Line> {
  // It adds up to what the road showed, and each request's pay, once.
  claim result.sum(line => line.points)
    == conduct.renown() + journey.road.errands().sum(errand => pay_for(journey.outcome(errand)))

  // It has one line for each thing that happened, with its own count and points, and no other.
  claim every reason: Reason {
    result.count(line => line.reason == reason)
      == if times(reason, conduct, journey) == 0 { 0 } else { 1 }
  }

  claim every line in result {
    line.count == times(line.reason, conduct, journey)
      and line.points
        == line.count * line.reason.points
          + if line.reason == :right_sign { conduct.signs.hot } else { 0 }
  }

  lines = conduct.lines() + [
    line_for(:done, errands_that_ended(journey, :done).size),
    line_for(:rightly_dropped, errands_that_ended(journey, :rightly_dropped).size),
    line_for(:wrongly_done, errands_that_ended(journey, :wrongly_done).size),
  ]
  proof paid_by_category(journey, journey.road.errands())
  prove every line in lines { line.count != 0 or line.points == 0 }
  prove lines.size == 8 and every i in 0..8 { Int(lines[i].reason) == i }
  prove every line in lines { line.count == times(line.reason, conduct, journey) }
  prove lines.sum(line => line.points)
    == conduct.renown()
      + 100 * times(:done, conduct, journey)
      + 50 * times(:rightly_dropped, conduct, journey)
      - 50 * times(:wrongly_done, conduct, journey)
  without_empty(lines)
}

proof fn paid_by_category(journey: Journey, errands: [Errand]) {
  claim errands.sum(errand => pay_for(journey.outcome(errand)))
    == 100 * errands.count(errand => journey.outcome(errand) == :done)
      + 50 * errands.count(errand => journey.outcome(errand) == :rightly_dropped)
      - 50 * errands.count(errand => journey.outcome(errand) == :wrongly_done)

  if errands.size > 0 { paid_by_category(journey, errands[..errands.size - 1]) }
}

fn without_empty(lines: [Line]) -> List<Line> {
  claim every line in result { lines.has(line) and line.count != 0 }
  claim every reason: Reason {
    result.count(line => line.reason == reason)
      == lines.count(line => line.reason == reason and line.count != 0)
  }

  claim if every line in lines { line.count != 0 or line.points == 0 } {
    result.sum(line => line.points) == lines.sum(line => line.points)
  }

  var kept = List<Line>()
  for line in lines {
    if line.count != 0 { kept.push(line) }
  }

  kept
}

pub fn at_castle(conduct: Conduct, journey: Journey) -> Int {
  claim result
    == conduct.renown() + journey.road.errands().sum(errand => pay_for(journey.outcome(errand)))

  bill(conduct, journey).sum(line => line.points)
}

pub table Rank | title: Str {
  page         | "Page"
  squire       | "Squire"
  knight       | "Knight"
  hero         | "Hero"
}

// The renown that a rank takes, for each of the road's errands.
pub table least_for(rank: Rank) -> Int? {
  :page   => none
  :squire => 50
  :knight => 90
  :hero   => 110
}

pub fn rank_of(renown: Int, length: Length) -> Rank {
  spec errands = match length {
    :stroll => 4
    :trek => 8
    :quest => 12
  }

  claim (result == :hero) == (110 * errands <= renown)
  claim (result == :knight) == (90 * errands <= renown < 110 * errands)
  claim (result == :squire) == (50 * errands <= renown < 90 * errands)

  for rank in reverse Rank.all {
    if least_for(rank) is some(least) and renown >= least * length.errand_count() { return rank }
  }

  :page
}
