fn sentence(answer: Answer) -> Text {
  Speech { lead, point } = Customer.pike.speech(answer, 1)
  lead + point
}

test "a remark is put as a whole sentence" {
  lower = Remark { about: :heel, from: 9, direction: :less, degree: :much }
  taller = Remark { about: :height, from: 2, direction: :more, degree: :slightly }
  expect sentence(:refused(lower)) == "Oh, heavens, no. Mine had a much lower heel."
  expect sentence(:refused(taller)) == "Very nearly! Mine were slightly taller on the leg."
  expect sentence(:seen_before(lower)) == "You’ve shown me those. Mine had a much lower heel."
}

test "a customer's face brightens as the offers get closer" {
  far = Remark { about: :heel, from: 9, direction: :less, degree: :much }
  expect mood_after(none) == :wistful and mood_after(Answer.bought) == :delighted
  expect mood_after(Answer.refused(far)) == :appalled
  expect mood_after(Answer.refused(Remark { ..far, degree: :slightly })) == :hopeful
}

test "after the last customer, the first comes back" {
  expect Customer.okafor.next() == :pike and Customer.rafael.next() == :okafor
}
