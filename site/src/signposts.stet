// The signposts that keep the hero's mind busy. The next one comes as soon as the last is sorted,
// and none of them knows anything about the errands.
import random { Rng }
import ./route { Length, Route }

pub type Side = left | right

pub fn Side.opposite(self) -> Side {
  if self == :left { :right } else { :left }
}

pub data Miles { left: Int, right: Int } where left != right

// A board's shape may point away from what's written on it. Goblins write the wrong way.
pub data Board { says: Side, points: Side }
pub type Sign = miles(Miles) | word(Board) | goblin(Board)

pub fn Sign.answer(self) -> Side {
  match self {
    :miles(miles) => if miles.left < miles.right { :left } else { :right }
    :word(board) => board.says
    :goblin(board) => board.says.opposite()
  }
}

// A wrong answer holds up the next sign, so guessing quickly doesn't pay.
pub table Mark | shown_ms: Int {
  correct      | 300
  wrong        | 900
  too_slow     | 500
}

pub const hot_streak = 10

// How many signs got each mark. `hot` counts those of the correct ones that made the streak hot.
pub data SignCounts {
  correct: Int = 0,
  hot: Int = 0,
  wrong: Int = 0,
  too_slow: Int = 0,
  best_streak: Int = 0,
} where 0 <= hot <= correct

pub fn SignCounts.total(self) -> Int { @correct + @wrong + @too_slow }

pub type Signposts {
  length: Length,
  rng: Rng,
  pub readonly sign: Sign,
  // This is set while the sign is on its way out, and `age_ms` then starts again from zero.
  pub readonly mark: Mark? = none,
  pub readonly age_ms: Int = 0,
  pub readonly counts: SignCounts = SignCounts {},
  pub readonly streak: Int = 0,
}
  claim 0 <= @streak <= @counts.best_streak <= @counts.correct

pub fn Signposts.new(route: Route) -> Signposts {
  var rng = random.new(route.number)
  sign = draw_sign(route.length, edit rng)
  Signposts { length: route.length, rng, sign }
}

// How long a sign waits for its answer.
pub fn Signposts.patience_ms(self) -> Int {
  match @length {
    :stroll => 3000
    :trek => 2500
    :quest => 2000
  }
}

pub fn Signposts.advance(edit self, step_ms: Int) {
  @age_ms += step_ms
  match @mark {
    none => if @age_ms >= @patience_ms() { @settle(:too_slow) }
    some(mark) => if @age_ms >= mark.shown_ms {
      @sign = draw_sign(@length, edit @rng)
      (@mark, @age_ms) = (none, 0)
    }
  }
}

// Returns none if the sign has already been settled.
pub fn Signposts.choose(edit self, side: Side) -> Mark? {
  claim (result is none) == (old @mark is not none)
  claim if result is none {
    @counts == old @counts
  } else {
    @counts.total() == old @counts.total() + 1
  }

  claim if result is some(mark) { (mark == :correct) == (side == old @sign.answer()) }

  if @mark is not none { return none }
  mark = if side == @sign.answer() { Mark.correct } else { Mark.wrong }
  @settle(mark)
  mark
}

fn Signposts.settle(edit self, mark: Mark) {
  (@mark, @age_ms) = (mark, 0)
  @streak = if mark == :correct { @streak + 1 } else { 0 }
  @counts.best_streak = max(@counts.best_streak, @streak)
  match mark {
    :correct => @counts.correct += 1
    :wrong => @counts.wrong += 1
    :too_slow => @counts.too_slow += 1
  }

  if @streak >= hot_streak { @counts.hot += 1 }
}

// The shortest road has no goblins.
fn draw_sign(length: Length, edit rng: Rng) -> Sign {
  board = Board { says: draw_side(edit rng), points: draw_side(edit rng) }
  match rng.below(if length == :stroll { 4 } else { 5 }) {
    0 | 1 => :miles(draw_miles(edit rng))
    2 | 3 => :word(board)
    else => :goblin(board)
  }
}

fn draw_miles(edit rng: Rng) -> Miles {
  near = rng.between(2, 19)
  far = near + rng.between(1, 6)
  match draw_side(edit rng) {
    :left => Miles { left: near, right: far }
    :right => Miles { left: far, right: near }
  }
}

fn draw_side(edit rng: Rng) -> Side {
  if rng.chance(0.5) { :left } else { :right }
}
