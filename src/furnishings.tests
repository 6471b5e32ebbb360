import ./reasoning { explain }
import ./samples { house_of }

test "witnesses stand once in each room where they smelled it, and nowhere else" {
  house = house_of("floor 0: A, B, C\n1:00, Maud, A\n3:00, Maud, A\n5:00, Tom, A\n7:00, Tom, C")
  expect witnesses_on_show(house, interiors.arrange(house, explain(house))) == [[0, 1], [], [1]]
}
