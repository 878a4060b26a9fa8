// The score: what each thing that the hero does is worth.
import ./signposts { Score }

// A hot streak's right signs are worth one more each.
pub table Reason | points: Int {
  right_sign     | 1
  wrong_sign     | -3
  slow_sign      | -1
  glance         | -2
  idle_satchel   | -5
}

// All that's scored on the road. It holds nothing about the errands, so it can't hint at them.
pub data Conduct { signs: Score, glances: Int, idle_satchels: Int }

pub fn Conduct.renown(self) -> Int {
  claim result
    == @signs.correct
      + @signs.hot
      - 3 * @signs.wrong
      - @signs.too_slow
      - 2 * @glances
      - 5 * @idle_satchels

  @lines().sum(line => line.points)
}

// How often one thing happened, and what that came to.
pub data Line { reason: Reason, count: Int, points: Int }

fn line_for(reason: Reason, count: Int, bonus: Int = 0) -> Line {
  Line { reason, count, points: count * reason.points + bonus }
}

fn Conduct.lines(self) -> List<Line> {
  [
    line_for(:right_sign, @signs.correct, bonus: @signs.hot),
    line_for(:wrong_sign, @signs.wrong),
    line_for(:slow_sign, @signs.too_slow),
    line_for(:glance, @glances),
    line_for(:idle_satchel, @idle_satchels),
  ]
}
