import ./helpers { skirt, waist }

const usual: Fit = skirt(700, 660, 760)

fn plan_for(stock: [Fit], waists: [fits.Millimetres]) -> Plan {
  plan(usual, stock, waists.map(size => waist(size)))
}

fn Plan.works(self) -> List<Work> { @pieces.map(piece => piece.work()) }

test "a garment is kept, altered or remade" {
  expect plan_for([usual], [700]).works() == [:keep]
  expect plan_for([usual], [760]).works() == [:alter]
  expect plan_for([usual], [761]).works() == [:spare, :remake]
}

test "singers share a piece only if they need the same of it" {
  expect plan_for([usual], [720, 720]).worn == [0, 0]
  expect plan_for([usual], [720, 721]).worn == [0, 1]
  expect plan_for([usual], [700, 720]).works() == [:keep, :remake]
  expect plan_for([usual], [900, 900]).works() == [:spare, :remake]
}

test "singers share a piece that's loose enough for both" {
  expect plan_for([skirt(700, 660, 760, ease: 20)], [685, 715]).works() == [:keep]
}

test "measurements that the garment doesn't depend on don't stop singers from sharing" {
  var tall = waist(720)
  tall[:height] = 1900
  expect plan(usual, [usual], [waist(720), tall]).works() == [:alter]
}

test "with no singers nothing is sewn, and with no stock everything is" {
  expect plan_for([usual], []).works() == [:spare]
  expect plan_for([], [700]).works() == [:remake]
}

test "a missing measurement is reported" {
  expect plan(usual, [usual], [waist(700), Map()]) fails Unmeasured { singer: 1, measure: :waist }
}
