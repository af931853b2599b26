type Name = fuel | gathering
type Small = Amount where -0.02 <= it <= 0.02

test "charges are equal whatever order they came in" (parts: List<(ChargeKind, Name, Small)>) {
  var forward = Charges.new(), backward = Charges.new()
  for (kind, name, amount) in parts { forward.add(Label { kind, name: name.name }, amount) }
  for (kind, name, amount) in reverse parts {
    backward.add(Label { kind, name: name.name }, amount)
  }

  expect forward == backward
  expect forward.items.all(charge => charge.amount != 0)

  fuel = parts.filter(part => part.0 == :deduction and part.1 == :fuel)
  expect forward.amount_of(Label { kind: :deduction, name: "fuel" }) == fuel.sum(part => part.2)
}

test "charges that outgrow an amount are refused" {
  var charges = Charges.new()
  charges.add(Label { kind: :tax, name: "A" }, 999_999_999.99)
  expect charges.add(Label { kind: :tax, name: "B" }, 0.01) fails ChargesTooLarge {}

  charges.add(Label { kind: :tax, name: "B" }, -5)
  expect charges.add(Label { kind: :tax, name: "A" }, 0.01) fails ChargesTooLarge {}
}
