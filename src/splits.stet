// Splits a check's money, or a month's part of it, between the kept wells and the others.
import ./figures { Usd }
import ./portions { Portion }
import ./wells { Wells }

pub data Split {
  kept: List<Portion>,
  other_wells: Usd?,  // none if they have no line, which isn't the same as 0.00
}

pub fn Split.new(portions: [Portion], wells: Wells) -> Split {
  claim result.cents() == portions.sum(portion => portion.amount().units)

  var kept = List<Portion>(), other_wells: Usd? = none
  for portion in portions {
    if wells.has(portion.account.id) {
      kept.push(portion)
    } else {
      other_wells = (other_wells else 0) + portion.amount()
    }
  }

  Split { kept, other_wells }
}

// What both sides come to.
pub spec fn Split.cents(self) -> Int {
  @kept.sum(portion => portion.amount().units) + (@other_wells?.units else 0)
}
