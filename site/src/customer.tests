fn sentence(answer: Answer) -> Text {
  Speech { lead, point } = Customer.pike.speech(answer, 1)
  lead + point
}

test "a remark is put as a whole sentence" {
  lower = Remark { about: :heel, from: 9, direction: :less, degree: :much }
  taller = Remark { about: :height, from: 2, direction: :more, degree: :slightly }
  expect sentence(:refused(lower)) == "Oh, heavens, no. Mine had a much lower heel."
  expect sentence(:refused(taller)) == "Very nearly! Mine were slightly taller on the leg."
  expect sentence(:seen_before(lower)) == "You’ve shown me those. Mine had a much lower heel."
}

test "a customer's face brightens as the offers get closer" {
  far = Remark { about: :heel, from: 9, direction: :less, degree: :much }
  expect mood_after(none) == :wistful and mood_after(Answer.bought) == :delighted
  expect mood_after(Answer.refused(far)) == :appalled
  expect mood_after(Answer.refused(Remark { ..far, degree: :slightly })) == :hopeful
}

test "after the last customer, the first comes back" {
  expect Customer.okafor.next() == :pike and Customer.rafael.next() == :okafor
}

test "a day's customer opens with each thing that they remember" {
  memories = [
    Memory { about: :openness, is_upper: true },
    Memory { about: :heel, is_upper: false },
    Memory { about: :color, is_upper: true },
  ]

  expect [0, 1, 3].map(count => Customer.okafor.recollection(memories[..count]).point) == [
    "I remember nothing about them.",
    "the cut on the open side.",
    "the cut on the open side, the heel on the flat side and the color on the dark side.",
  ]
}
