const lane = Route { length: :stroll, number: 1 }

test "miles go the shorter way, words are obeyed, and goblins lie" {
  expect Sign.miles(Miles { left: 9, right: 12 }).answer() == :left
  expect Sign.miles(Miles { left: 4, right: 3 }).answer() == :right
  expect Sign.word(Board { says: :left, points: :right }).answer() == :left
  expect Sign.goblin(Board { says: :left, points: :left }).answer() == :right
}

test "a sign takes one answer, and a mistake ends the streak" {
  var posts = Signposts(lane)
  for _ in 0..3 {
    expect posts.choose(posts.sign.answer()) == :correct
    expect posts.choose(posts.sign.answer()) is none
    posts.advance(300)
  }

  expect posts.choose(posts.sign.answer().opposite()) == :wrong
  expect posts.streak == 0 and posts.counts == SignCounts { correct: 3, wrong: 1, best_streak: 3 }
}

test "a sign that's ignored goes by" {
  var posts = Signposts(lane)
  posts.advance(2999)
  expect posts.mark is none
  posts.advance(1)
  expect posts.choose(posts.sign.answer()) is none
  expect posts.counts == SignCounts { too_slow: 1 }
}

test "goblins keep off the shortest road, and neither side is favored" (route: Route) {
  var rng = random.new(route.number)
  signs = List.filled_by(400, _ => draw_sign(route.length, edit rng))
  expect signs.any(sign => sign is :goblin(_)) == (route.length != :stroll)
  expect 150 < signs.count(sign => sign.answer() == :left) < 250
}
