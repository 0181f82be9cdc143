import ./samples { lopsided }

test "the axis with more modes decides which shapers are tried" {
  setup = lopsided.setup()
  swapped = Setup { ..setup, azimuth: setup.elevation, elevation: setup.azimuth }
  expect candidates(each(setup, swapped)).map(candidate => candidate.design.name()).join(" ")
    == "none ZV-1 ZVD-1 EI-1 ZVDD-1 ZV-2 ZVD-2 EI-2 ZVDD-2"
}
