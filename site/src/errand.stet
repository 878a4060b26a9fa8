// An errand, what may happen to it along the way, and how it ends.
import ./cue { Cue, Way }
import ./scene { Scene }

// The satchel holds the same things on every journey, so looking in it tells nothing. No two
// errands on a road need the same thing, so using one says which errand the hero had in mind.
pub table Item | way: Way  | label: Str {
  apple        | :creature | "Apple"
  brush        | :creature | "Brush"
  coin         | :place    | "Coin"
  egg          | :time     | "Egg"
  flowers      | :place    | "Flowers"
  horn         | :time     | "Horn"
  kite         | :time     | "Kite"
  letter       | :place    | "Letter"
  net          | :place    | "Net"
  quill        | :creature | "Quill"
  ribbon       | :creature | "Ribbon"
  tonic        | :time     | "Tonic"
}

// The net is for a runaway, as in "the speckled hen at the next well". It's used on the creature,
// but its way is by place, since the landmark says when.
pub fn Item.is_for_runaway(self) -> Bool { self == :net }

// An unbroken run of stops, which includes `from` and leaves out `to`.
pub data Span { from: Int, to: Int }

pub fn Span.has(self, stop: Int) -> Bool { @from <= stop < @to }
pub fn Span.overlaps(self, other: Span) -> Bool { @from < other.to and other.from < @to }

pub fn Span.stops(self) -> List<Int> {
  claim every stop in @from..@to { result[stop - @from] == stop }
  claim every stop: Int { result.has(stop) == (@from <= stop < @to) }

  List.filled_by(max(0, @to - @from), i => @from + i)
}

// One wording of an errand. It's told just before the stop `told_at`, and `chance` is where the
// road makes it possible.
pub data Wish { told_at: Int, cue: Cue, chance: Span }

// Whether this is what the villager asked for. It goes by the words alone, and not by `chance`. A
// delay is up between two stops, and either of them will do.
pub fn Wish.fits(self, stop: Int, scene: Scene) -> Bool {
  match @cue {
    :delay(stops) => stop == @told_at + stops - 1 or stop == @told_at + stops
    else => @cue.matches(scene)
  }
}

// Whether the road may show this scene here, without taking the wish's chance away or giving it
// another. Before "the next well" there can be no other well.
pub fn Wish.allows(self, stop: Int, scene: Scene) -> Bool {
  if @cue is :meeting(_, landmark) and @told_at <= stop < @chance.from {
    if scene.place.landmark == landmark { return false }
  }

  @fits(stop, scene) == @chance.has(stop)
}

pub type Twist = canceled(stop: Int) | changed(Wish)
pub data Errand { item: Item, first: Wish, twist: Twist? = none }

pub fn Errand.is_canceled(self) -> Bool { @twist is some(:canceled(_)) }

// The villager's last wording, which is the first unless it was changed.
pub fn Errand.latest(self) -> Wish {
  if @twist is some(:changed(wish)) { wish } else { @first }
}

// The wording that the hero had most recently heard, at this stop.
pub fn Errand.wish_at(self, stop: Int) -> Wish {
  if @latest().told_at <= stop { @latest() } else { @first }
}

pub fn Errand.wishes(self) -> List<Wish> {
  if @twist is some(:changed(wish)) { [@first, wish] } else { [@first] }
}

// The stop at which the villager comes back to cancel or change it.
pub fn Errand.twist_at(self) -> Int? {
  match try @twist {
    :canceled(stop) => stop
    :changed(wish) => wish.told_at
  }
}

pub fn Errand.has_chance_in(self, span: Span) -> Bool {
  @first.chance.overlaps(span) or @latest().chance.overlaps(span)
}

pub table Outcome | label: Str {
  done            | "Done"
  missed          | "Missed"
  mistimed        | "Mistimed"
  rightly_dropped | "Rightly dropped"
  wrongly_done    | "Wrongly done"
}

// How the errand ends if its item is never used.
pub fn Errand.outcome_if_left(self) -> Outcome {
  if @is_canceled() { :rightly_dropped } else { :missed }
}

// How the errand ends if its item is used here. The hero is judged by what they've been told so
// far.
pub fn Errand.outcome_if_run(self, stop: Int, scene: Scene) -> Outcome {
  match @twist {
    some(:canceled(told_at)) if told_at <= stop => :wrongly_done
    some(:changed(wish)) if wish.told_at <= stop => {
      if wish.fits(stop, scene) { return :done }
      if @first.fits(stop, scene) { :wrongly_done } else { :mistimed }
    }
    else => if @first.fits(stop, scene) { :done } else { :mistimed }
  }
}
