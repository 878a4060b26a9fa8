import ./helpers/samples { blow_horn, canceled_letter, changed_apple, grab_hen, sample_journey }
import ./report { Recall }

fn verdict_on(place: Int, creature: Int, time: Int) -> Text {
  verdict(Recalls {
    place: Recall { done: place, asked: 2 },
    creature: Recall { done: creature, asked: 2 },
    time: Recall { done: time, asked: 2 },
  })
}

fn account_at(errand: Errand, second: Int) -> Text {
  account(sample_journey([(errand.item, second)]), errand)
}

test "the verdict names a winner only if there is one" {
  expect verdict_on(0, 0, 0) == "It all slipped your mind"
  expect verdict_on(1, 0, 2) == "You remember best by time"
  expect verdict_on(2, 2, 1) == "You remember best by place and by creature"
  expect verdict_on(1, 1, 1) == "You remember equally well all three ways"
  expect verdict_on(2, 2, 2) == "You remembered every errand"
}

test "an errand that was left alone" {
  idle = sample_journey([])
  expect account(idle, grab_hen) == "You walked past its chance, from 0:18 to 0:20."
  expect account(idle, canceled_letter) == "It was canceled at 0:21. You left it alone."
  expect account(idle, changed_apple)
    == "It was changed at 0:27. You walked past its chance, from 0:39 to 0:41."
}

test "a mistimed errand says what was wrong with the moment" {
  expect account_at(grab_hen, 13)
    == "You did it at 0:13, fooled by a speckled hen at a red-roofed tower. "
      + "Its chance was from 0:18 to 0:20."
  expect account_at(grab_hen, 22).contains("0:22, beside a white pig at a straw-roofed barn.")
  expect account_at(blow_horn, 20)
    == "You did it at 0:20, too early. Its chance was from 0:21 to 0:26."
  expect account_at(blow_horn, 27)
    == "You did it at 0:27, too late. Its chance was from 0:21 to 0:26."
  expect account_at(canceled_letter, 16)
    == "You did it at 0:16, fooled by a white pig at a straw-roofed mill. "
      + "Bard Florian came at 0:21, too late to cancel it."
}

test "a dead errand that was done says when it died" {
  expect account_at(canceled_letter, 31)
    == "It was canceled at 0:21. You did it at 0:31 all the same."
  expect account_at(changed_apple, 34)
    == "It was changed at 0:27. You did it at 0:34, by the old request."
}

// The times that a sentence names, which sort as text since they're all under ten minutes.
fn times_in(sentence: Str) -> List<Text> {
  sentence.words().list().filter(word => word.has(':')).map(word => "{word[..4]}")
}

test "an errand is done just when the watch shows a time that the log gives for its chance" {
  errand = each(grab_hen, blow_horn, changed_apple)
  second = each(0..45)
  [.., from, to] = times_in(account(sample_journey([]), errand)) else panic("no chance is named")
  is_done = sample_journey([(errand.item, second)]).outcome(errand) == :done
  expect is_done == (from <= clock_time(second * 1000) <= to)
}
