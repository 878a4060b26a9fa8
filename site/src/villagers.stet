// Who owns each item, and what they have to say for themselves.
import ./errand { Item }

pub data Villager {
  name: Str,
  // Why they're asking, and why they might think better of it.
  reason: Str,
  second_thought: Str,
  // What they say at the journey's end, if the errand was done or if a dead one was.
  thanks: Str,
  dismay: Str,
}

pub fn owner_of(item: Item) -> Villager {
  match item {
    :apple => Villager {
      name: "Granny Pippin",
      reason: "That poor thing hasn’t had a bite since breakfast.",
      second_thought: "It seems the glutton has had three breakfasts.",
      thanks: "Core and all, I hope.",
      dismay: "Now it’s too round to get through the gate.",
    }
    :brush => Villager {
      name: "Groom Tansy",
      reason: "The fair is tomorrow, and my entry looks like a hedge.",
      second_thought: "There’s a prize for Scruffiest this year!",
      thanks: "First place, and a mention for shine!",
      dismay: "All that scruff, gone for nothing.",
    }
    :coin => Villager {
      name: "Reeve Tallow",
      reason: "I owe a small debt to someone rather large.",
      second_thought: "I’ve done the sums again, and they owe me.",
      thanks: "I can use my front door again.",
      dismay: "That was my lucky one, too.",
    }
    :egg => Villager {
      name: "Little Wren",
      reason: "It’s a dragon’s. Probably. It mustn’t get cold on one side.",
      second_thought: "The book says that turning makes them cross.",
      thanks: "It hatched! It’s a duck, but a fierce one.",
      dismay: "It hatched dizzy.",
    }
    :flowers => Villager {
      name: "Sister Sorrel",
      reason: "That corner of the parish is dreadfully drab.",
      second_thought: "Bless me, those are sneezewort.",
      thanks: "The bees have sent their compliments.",
      dismay: "The whole parish is sneezing.",
    }
    :horn => Villager {
      name: "Watchman Odo",
      reason: "I’m off for a very short nap, and I need waking.",
      second_thought: "The baby has only just dropped off.",
      thanks: "I was up before the captain came round.",
      dismay: "The baby is awake. Everyone is awake.",
    }
    :kite => Villager {
      name: "Old Barnaby",
      reason: "My knee says there’s one good gust on the way.",
      second_thought: "My other knee says lightning.",
      thanks: "Forty years, and that knee has never lied.",
      dismay: "So that’s why your hat is smoking.",
    }
    :letter => Villager {
      name: "Bard Florian",
      reason: "I have poured out my heart, in eleven pages.",
      second_thought: "I’ve just reread it. It rhymes “love” with “stove”.",
      thanks: "She wrote back! One page, but still.",
      dismay: "I shall have to move to another kingdom.",
    }
    :net => Villager {
      name: "Widow Marl",
      reason: "My little runaway has got out again.",
      second_thought: "Mine was under the bed all along.",
      thanks: "Home at last, and not a bit sorry.",
      dismay: "I’ve never seen this animal in my life.",
    }
    :quill => Villager {
      name: "Scribe Imre",
      reason: "My Book of Beasts is one beast short.",
      second_thought: "I’ve made one up instead. It has nine legs.",
      thanks: "A fine likeness. Which end is the head?",
      dismay: "That was the last of my ink.",
    }
    :ribbon => Villager {
      name: "Tailor Bess",
      reason: "There’s a wedding, and every guest has to be dressed.",
      second_thought: "The wedding is off. Don’t ask.",
      thanks: "The best-dressed guest by a mile.",
      dismay: "The bride saw it and burst into tears.",
    }
    :tonic => Villager {
      name: "Doctor Quince",
      reason: "You look peaky. This just needs to stop fizzing.",
      second_thought: "I may have given you the boot polish.",
      thanks: "There, the color’s back in your cheeks.",
      dismay: "Well, you’ll be very shiny inside.",
    }
  }
}
