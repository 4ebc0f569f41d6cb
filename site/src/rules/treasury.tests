test "the balance is the purse plus taxes minus construction" {
  var treasury = Treasury(100)
  treasury.collect(30)
  expect treasury.spend(45)
  expect treasury == Treasury { purse: 100, taxes: 30, construction: 45, balance: 85 }
}

test "the last crown can be spent, but no more" {
  var treasury = Treasury(10)
  expect not treasury.spend(11)
  expect treasury.spend(10)
  expect treasury.balance == 0
}

test "money that's reserved isn't spent" {
  var treasury = Treasury(10)
  expect not treasury.spend(4, reserved: 7) and not treasury.spend(1, reserved: 50)
  expect treasury.spend(3, reserved: 7)
  expect treasury.balance == 7
}
