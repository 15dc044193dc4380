test "each holder gets a coin for each share, from each string" {
  var register = Register()
  register.move_shares(:dealer, :player("ann"), 33)
  register.move_shares(:player("ann"), :player("bo"), 1)
  register.move_shares(:player("bo"), :player("cy"), 1)

  expect register.divide(7) == [
    Payout { holder: :dealer, coins: 469 },
    Payout { holder: :player("ann"), coins: 224 },
    Payout { holder: :player("cy"), coins: 7 },
  ]
}
