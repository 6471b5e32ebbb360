import ./samples { house_of }

expect kind_of("Maud's BEDROOM") == :bedroom and kind_of("Gloom") == :other

test "floors are guessed from names, and then from neighbors" {
  expect floors_of(house_of("door: Hall, Landing\ndoor: Landing, Den\ndoor: Den, Nook\ndoor: X, Y"))
    == [0, 1, 1, 1, 0, 0]
}

test "names are ignored once a floor is given" {
  expect floors_of(house_of("floor 7: Hall, Cellar\ndoor: Hall, Cellar")) == [7, 7]
}

test "a downstairs loo is downstairs" {
  expect floors_of(house_of("door: Hall, Downstairs Loo")) == [0, 0]
}

fn first_floor_of(text: Str) -> Int { floors_of(house_of(text))[0] }

test "any room goes where its name says, whatever its kind and its neighbor" {
  form = each("@ *", "* @", "* (@)", "The @-*", "*\u{2014}@")
  neighbor = each("Cellar", "Hall", "Attic", "Nook")
  for stem in Kind.all.flat_map(kind => kind.words.words().list()) + ["Den"] {
    if stem == "upstairs" { continue }
    name = form.replace("*", stem)
    expect first_floor_of("door: {name.replace("@", "Downstairs")}, {neighbor}") <= 0
    expect first_floor_of("door: {name.replace("@", "UPSTAIRS")}, {neighbor}") >= 1
  }
}

test "upstairs and downstairs move a room no further than they must, and a neighbor in doubt follows" {
  expect floors_of(house_of("door: Downstairs Cellar, Upstairs Attic")) == [-1, 2]
  expect floors_of(house_of("door: Downstairs Den, Cellar\ndoor: Den (upstairs), Attic"))
    == [-1, -1, 2, 2]
  expect floors_of(house_of("door: Attic, Downstairs Den\ndoor: Downstairs Den, Nook")) == [2, 0, 0]
}

test "a floor that's given outranks the name" {
  expect floors_of(house_of("floor 3: Downstairs Loo\nfloor -2: Upstairs Loo")) == [3, -2]
}
