import ./samples { house_of }

expect kind_of("Maud's BEDROOM") == :bedroom and kind_of("Gloom") == :other

test "floors are guessed from names, and then from neighbors" {
  expect floors_of(house_of("door: Hall, Landing\ndoor: Landing, Den\ndoor: Den, Nook\ndoor: X, Y"))
    == [0, 1, 1, 1, 0, 0]
}

test "names are ignored once a floor is given" {
  expect floors_of(house_of("floor 7: Hall, Cellar\ndoor: Hall, Cellar")) == [7, 7]
}

test "a downstairs loo is downstairs" {
  expect floors_of(house_of("door: Hall, Downstairs Loo")) == [0, 0]
}
