import ./helpers { skirt, waist }

test "both limits can be reached, and neither can be passed" {
  garment = skirt(700, 660, 760)
  expect altered_for(garment, waist(659)) is none
  expect altered_for(garment, waist(660)) == skirt(660, 660, 760)
  expect altered_for(garment, waist(760)) == skirt(760, 660, 760)
  expect altered_for(garment, waist(761)) is none
}

test "a singer within the ease needs no alteration" {
  garment = skirt(700, 660, 760, ease: 10)
  expect altered_for(garment, waist(each(690, 700, 710))) == garment
  expect altered_for(garment, waist(711)) == skirt(711, 660, 760, ease: 10)
}

test "ease doesn't stretch the limits" {
  expect altered_for(skirt(700, 660, 705, ease: 10), waist(706)) is none
}

test "one measurement that's out of reach, or missing, rules a garment out" {
  gown = skirt(700, 660, 760) + [Sizing { measure: :chest, size: 900, min: 880, max: 940 }]
  expect altered_for(gown, Map.of_pairs([(:waist, 700), (:chest, 941)])) is none
  expect altered_for(gown, waist(700)) is none
  expect cut_for(gown, waist(700)) fails Unmeasured { measure: :chest }
}

test "a replacement has the pattern's allowances" {
  expect cut_for(skirt(700, 660, 760, ease: 5), waist(900)) == skirt(900, 860, 960, ease: 5)
  expect cut_for(skirt(700, 660, 760), waist(1)) == skirt(1, 1, 61)
  expect cut_for(skirt(700, 660, 760), waist(5000)) == skirt(5000, 4960, 5000)
}

test "measurements are a JSON object" {
  expect json.decode<Measurements>(`{"waist":700}`) == waist(700)
  expect json.try_decode<Measurements>(each(`{"wasit":700}`, `{"waist":0}`)) is none
}
