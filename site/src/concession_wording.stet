// Says a concession in a buyer's words: what it asks of them, and what they'd notice.
import ./rules/answers { Answers }
import ./rules/concessions { Concession, crowded_gigabytes }
import ./rules/features { Feature }
import ./wording { because, measure }

pub fn request(feature: Feature, given: Concession) -> Text {
  amount = measure(feature, given.accepted)
  match feature {
    :processor => "Settle for a {amount.lower_ascii()} processor"
    :graphics => "Settle for {amount.lower_ascii()} graphics"
    :memory | :storage => "Get by with {amount} of {feature.name}"
    :battery => "Plug in after {amount}"
    :screen => "Work on a {amount} screen"
    :color => "Do without true color"
    :pen => "Do without a pen"
    :weight => "Carry {amount}"
    :price => "Spend {amount}"
  }
}

pub fn consequence(feature: Feature, given: Concession, answers: Answers) -> Text {
  wished = measure(feature, given.wished)
  gap = measure(feature, (given.accepted - given.wished).abs())
  match feature {
    :processor => "A {wished.lower_ascii()} one would finish your heavy jobs sooner. {shortfall(feature, given, answers)}"
    :graphics => "You'd turn down settings that {wished.lower_ascii()} graphics could handle. {shortfall(feature, given, answers)}"
    :memory => with_memory_warnings("That's {gap} short of {wished}", given, answers)
    :storage => "The other {gap} would go on an external drive, or in the cloud."
    :battery => "You wanted {wished}, so pack the charger."
    :screen => "There's less room than on the {wished} one that you wanted."
    :color => "You'd check your prints on another screen."
    :pen => "You'd sketch on paper, or on a separate tablet."
    :weight => "That's {gap} more than the {wished} that you wanted."
    :price => "That's {gap} over your {wished} budget."
  }
}

// A lesser processor or graphics always lets down an answer: the one that set the wish.
fn shortfall(feature: Feature, given: Concession, answers: Answers) -> Text {
  "It falls short {because(given.answers_let_down(feature, answers))}."
}

// Less memory may be too little for an answer by itself, or for the open programs together, or for
// both. If it lets no answer down, it's the open programs that set the wish, and so will slow down.
fn with_memory_warnings(opening: Str, given: Concession, answers: Answers) -> Text {
  slows_down = "so it will slow down when you're busiest."
  let_down = given.answers_let_down(:memory, answers)
  if let_down.is_empty() { return "{opening}, {slows_down}" }

  var said = "{opening}. It's too little {because(let_down)}, even with nothing else open."
  if crowded_gigabytes(answers, given.accepted) is some(total) {
    said.add(" Your programs take {measure(:memory, total)} together, {slows_down}")
  }

  said
}
