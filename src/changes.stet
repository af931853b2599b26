// Lists the taxes and deductions that differ between two sets of charges.
import ./figures { Amount, Charge, Charges, Label, withheld }

pub data Change { label: Label, from: Amount, to: Amount }

pub fn between(before: Charges, after: Charges) -> List<Change> {
  // They add up to the change in the total.
  claim result.sum(change => change.from.units - change.to.units)
    == before.total.units - after.total.units

  // Each has the true amounts, which differ.
  claim every change in result {
    change.from.units == withheld(before.items, change.label)
      and change.to.units == withheld(after.items, change.label)
      and change.from != change.to
  }

  // None is listed twice or left out, even if another makes up for it.
  claim result.all_distinct(change => change.label)
  claim every charge in before.items + after.items {
    withheld(before.items, charge.label) == withheld(after.items, charge.label)
      or any change in result { change.label == charge.label }
  }

  labels = labels_of(before, after)
  proof labels_cover_total(before.items, labels)
  proof labels_cover_total(after.items, labels)
  all = labels.map(label => Change {
    label,
    from: before.amount_of(label),
    to: after.amount_of(label),
  })

  prove all.sum(change => change.from.units) == labels.sum(label => withheld(before.items, label))
  prove all.sum(change => change.to.units) == labels.sum(label => withheld(after.items, label))
  prove all.sum(change => change.from.units - change.to.units)
    == before.total.units - after.total.units
  all.filter(change => change.from != change.to)
}

fn labels_of(before: Charges, after: Charges) -> List<Label> {
  claim result.all_distinct(label => label)
  claim every charge in before.items { result.has(charge.label) }
  claim every charge in after.items { result.has(charge.label) }

  var labels = (before.items + after.items).map(charge => charge.label)
  labels.sort_by(label => label.order())
  labels.dedup()
  labels
}

proof fn labels_cover_total(items: [Charge], labels: [Label]) {
  require labels.all_distinct(label => label), every charge in items { labels.has(charge.label) }
  claim labels.sum(label => withheld(items, label)) == items.sum(charge => charge.amount.units)
}
