import ./samples { sample_cast }

expect describe(sample_cast(), :moves(1, 2, 0)) == "Owl goes from the quay to the den"
expect describe(sample_cast(), :changes_hands(0, 0, 1)) == "Owl gets the key from Fox"

expect shortfall(Gap { from: 3, to: 4, changes: [:moves(1, 2, 0), :changes_hands(0, 0, 1)] })
  == "2 things would have to change between panels 4 and 5, and there's only room for 1"
