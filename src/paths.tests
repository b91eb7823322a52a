fn sent(sender_id: Str, recipient_id: Str, commission: Commission? = none) -> Pass {
  Pass { sender_id, recipient_id, commission, sent_at: Moment.epoch() }
}

test "a percentage is taken of the broker's own price, and not of the captain's" {
  passes = [sent("cap", "bo"), sent("bo", "cy", :fixed(100)), sent("cy", "di", :percent(10))]
  expect best_prices("cap", 1_000, passes).get("di") == some(1_210)
}

test "a longer path wins if it's cheaper, even if its passes were sent in reverse" {
  passes = [
    sent("cap", "bo"),
    sent("bo", "di", :fixed(50)),
    sent("ed", "di", :fixed(10)),
    sent("cy", "ed", :fixed(10)),
    sent("cap", "cy"),
  ]

  prices = best_prices("cap", 1_000, passes)
  expect prices.get("di") == some(1_020) and best_pass(prices, passes, "di")?.sender_id == "ed"
}

test "a tie goes to whoever sent the offer to that person first" {
  passes = [
    sent("cap", "bo"),
    sent("cy", "di", :percent(5)),
    sent("bo", "di", :fixed(50)),
    sent("cap", "cy"),
  ]

  expect best_pass(best_prices("cap", 1_000, passes), passes, "di")?.sender_id == "cy"
}

test "a circle that's cut off from the captain reaches nobody" {
  passes = [sent("bo", "cy", :fixed(1)), sent("cy", "bo", :fixed(1))]
  expect best_prices("cap", 1_000, passes).keys() == ["cap"]
}

// ## Against a search of every path

type Someone = cap | bo | cy | di | ed
type Small = Price where it <= 20

// Tries every path that visits nobody twice, and adds up its coins without the code's help.
fn cheapest(passes: [Pass], path: List<Text>, coins: Int, goal: Str) -> Int? {
  here = path.last() else panic("a path starts at the captain")
  if here == goal { return coins }
  onward = passes.filter(pass => pass.sender_id == here and not path.has(pass.recipient_id))
  totals = onward.filter_map(pass => {
    fee = match pass.commission {
      none => 0
      some(:fixed(amount)) => amount.units
      some(:percent(rate)) => max(1, (coins * rate.units / 5_000 + 1) / 2)
    }

    cheapest(passes, path + [pass.recipient_id], coins + fee, goal)
  })

  totals.min()
}

test "everyone's price is that of their cheapest path" (
  price: Small,
  drawn: List<(Someone, Someone, Bool, Small, money.Percent)>,
) {
  passes = drawn[..min(drawn.size, 16)].map(((sender, recipient, is_fixed, amount, rate)) => {
    commission: Commission = if is_fixed { :fixed(amount) } else { :percent(rate) }
    sent(sender.name, recipient.name, if sender is :cap { none } else { commission })
  })

  prices = best_prices("cap", price, passes)
  for person in Someone.all {
    expect prices.get(person.name)?.units == cheapest(passes, ["cap"], price.units, person.name)
  }
}
