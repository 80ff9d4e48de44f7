// A program that uses the package. Two caravans cross a desert, and each traveler has some water.

import groups { Groups }

fn main() {
  var water = Groups<Text>.new()
  north = water.add_group()
  south = water.add_group()
  water.insert(north, "Ada", 12)
  water.insert(north, "Bashir", 9)
  water.insert(south, "Chen", 5)
  water.insert(south, "Dara", 11)

  water.adjust_group(north, -4)  // A hot day costs everyone in the north 4 liters.
  water.adjust("Dara", 2)        // Dara finds a flask.
  water.merge(north, south)      // The caravans meet, and go on as one.
  water.adjust_group(north, -1)
  Console.print("{water.size(north)} travelers have {water.total(north)} liters")

  water.adjust_group(north, Int.max_value()) catch refusal {
    Console.print("No flood today: {refusal}")
  }

  // Bashir and Chen are tied, so Bashir, who was inserted first, is served first.
  while water.pop_min(north) is some(traveler) {
    Console.print("{traveler.key} reaches the well with {traveler.value}")
  }
}
