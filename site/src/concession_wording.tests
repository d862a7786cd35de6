import ./rules/habits { Habit }
import ./rules/wishes { needs_from }

fn terms(feature: Feature, wished: Int, accepted: Int) -> Text {
  given = Concession { wished, accepted }
  gamer = Answers { habits: [:big_games] }
  "{request(feature, given)}. {consequence(feature, given, gamer)}"
}

expect terms(:processor, 3, 2).starts_with("Settle for a capable processor. A fast one would")
expect terms(:graphics, 3, 2).contains("dedicated graphics. You'd turn down settings that high-end")
expect terms(:memory, 21, 16).contains("16 GB of memory. That's 5 GB short of 21 GB,")
expect terms(:storage, 1260, 1000).contains("1 TB of storage. The other 260 GB would")
expect terms(:battery, 11, 8).starts_with("Plug in after 8 hours. You wanted 11 hours,")
expect terms(:screen, 16, 14).contains("a 14-inch screen. There's less room than on the 16-inch")

// A recommended laptop has at least the figure that's accepted, so this tries every such figure.
test "whatever memory is accepted, programs that won't fit in it together are warned of" (
  habits: List<Habit>,
  run_alone: List<Habit>,
) {
  var answers = Answers { run_alone }
  for habit in habits { answers.choose(habit) }
  wished = needs_from(answers).get(:memory) else return
  open = answers.open_together()
  together = needs_from(Answers { habits: open }).get(:memory) else 4
  for accepted in 4..wished {
    said = consequence(:memory, Concession { wished, accepted }, answers)
    is_one_named = open.any(it => said.contains(it.phrase))
    expect (is_one_named or said.contains("it will slow down")) == (together > accepted)
    expect not (is_one_named and said.contains("it will slow down"))
    if said.contains("It's too little") and said.contains("it will slow down") {
      expect said.contains("nothing else open. Your programs take {together} GB together, so")
    }
  }
}
