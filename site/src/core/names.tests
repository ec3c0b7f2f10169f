import random
import ./fixtures { Seed }

test "a team isn't let in twice by a second space" {
  expect read_list("Red Sox\nRed  Sox") fails BadName {
    advice: "The name Red Sox is already in use.",
  }
}

const gaps: List<Text> = [" ", "  ", "\t", "\u{a0}", " \u{200b} "]
const unseen: List<Text> = ["", "", "\u{200b}", "\u{200e}", "\u{ad}", "\u{feff}"]

// These words as they might be pasted, in any case, and with any spaces and invisible marks.
fn pasted(words: [Text], edit dice: random.Rng) -> Text {
  var text = copy unseen[dice.below(unseen.size)]
  for word in words {
    text.add(if dice.below(2) == 0 { unicode.upper(word) } else { word })
    text.add(unseen[dice.below(unseen.size)])
    text.add(gaps[dice.below(gaps.size)])
  }

  text
}

test "names clash just when they read the same, whether typed or in a backup" (seed: Seed) {
  var dice = random.new(seed)
  choices: List<List<Text>> = [["Red", "Sox"], ["RedSox"], ["Red"], ["Réd", "Sox"]]
  (first, second) = (choices[dice.below(4)], choices[dice.below(4)])
  taken: Name = pasted(first, edit dice)
  typed: Name = pasted(second, edit dice)
  if first == second {
    expect read(typed, [taken]) fails BadName { .. }
  } else {
    expect read(typed, [taken]) succeeds
  }

  expect (unlike(typed, [taken]) != typed) == (first == second)
}

test "a name with nothing to see is blank" (seed: Seed) {
  var dice = random.new(seed)
  blank = pasted(["", ""], edit dice)
  expect read(blank, []) fails BadName { advice: "A name can't be blank." }
  expect read_list("Owls\n{blank}\nHawks") == ["Owls", "Hawks"]
}
