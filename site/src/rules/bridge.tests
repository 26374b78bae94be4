import ./parcels { billed }

const gross = MixUp { change: :basis(:gross), cause: :trade_practice }
const with_vat = MixUp { change: :vat(5), cause: :trade_practice }

test "each step builds on those before it, and what's left is the remainder" {
  bridge = Bridge(billed(496_000), [gross, with_vat])
  expect bridge.steps.map(step => step.amount) == [2_361.48, 23_614.72]
  expect bridge.steps.map(step => step.reaches) == [472_294.47, 495_909.19]
  expect bridge.remainder == 90.81
}

test "with no mix-ups, the whole gap is unexplained" {
  bridge = Bridge(billed(469_000), [])
  expect bridge.steps.is_empty() and bridge.remainder == -932.99
}
