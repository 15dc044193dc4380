test "each holder gets a coin for each share, from each string" {
  var register = Register()
  for _ in 0..33 { register.move_share(:dealer, :player("ann")) }
  register.move_share(:player("ann"), :player("bo"))
  register.move_share(:player("bo"), :player("cy"))

  expect register.divide(7) == [
    Payout { holder: :dealer, coins: 469 },
    Payout { holder: :player("ann"), coins: 224 },
    Payout { holder: :player("cy"), coins: 7 },
  ]
}
