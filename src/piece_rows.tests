import ./demands { Demand }
import ./helpers { skirt, waist }
import ./new_plans
import ./pairs { Pairs }

const gown = Garment { production_id: 1, id: 1, pattern: AsText(skirt(700, 660, 760)) }
const larger: Fit = skirt(820, 780, 880)

// Plans the gown for singers 1, 2 and so on, who are all together, and returns the stock after it.
fn stock_after(stock: [Stocked], waists: [fits.Millimetres]) -> List<Stocked> {
  ids = List.filled_by(waists.size, at => at + 1)
  var together = Pairs()
  for a in ids {
    for b in 1..a { together.add(a, b) }
  }

  singers = Map.of(ids, id => (id, waist(waists[id - 1])))
  stock_among(new_plans.from_stock(stock, Demand {
    garment: gown,
    singer_ids: ids,
    singers,
    together,
  }))
}

test "a piece stays sewn whatever work it's given, and is held only by those who keep it" {
  held = Stocked { fit: larger, was_sewn: true, holder_ids: [2] }
  unheld = Stocked { ..held, holder_ids: [] }
  expect stock_after([held], [820, 820]) == [held]
  expect stock_after([held], [820]) == [Stocked { ..held, holder_ids: [1] }]
  expect stock_after([held], [900, 840]) == [unheld]
  expect stock_after([held], []) == [unheld]
  expect stock_after([Stocked { fit: larger }], [820]) == [Stocked { fit: larger }]
}

test "new stock is sewn and held just where its place and its fit are the same" {
  chest: Fit = [Sizing { measure: :chest, size: 900, min: 880, max: 940 }]
  held = Stocked { fit: larger + chest, was_sewn: true, holder_ids: [2] }
  reordered: Fit = chest + larger
  expect stock_among(unplanned(gown, stocks.replaced([held], [reordered, held.fit])))
    == [Stocked { ..held, fit: reordered }, Stocked { fit: held.fit }]

  changed: Fit = skirt(820, 780, 881) + chest
  expect stocks.replaced([held], [changed]) == [Stocked { fit: changed }]
}
