// Works out a concrete mix from what several sources say, and how much of it the yard can make.

import proportions { Fraction, Network, Proportion }

fn main() {
  var site = Network<Text>.new()
  site.add("the bag", Proportion<Text>([("sand", 3), ("cement", 1)]))
  site.add("the quarry", Proportion<Text>([("gravel", 5), ("sand", 3)]))
  site.add("the tin", Proportion<Text>([("water", 20), ("dye", 2)]))
  print_groups("Nothing links the water to the rest yet:", site)

  site.add("the manual", Proportion<Text>([("water", 1), ("cement", 2)]))
  print_groups("Now something does:", site)

  site.add("the foreman", Proportion<Text>([("gravel", 4), ("cement", 1)])) catch contradiction {
    Console.print("Refused:\n  {contradiction}")
  }

  mix = site.group_of("cement") else panic("the bag mentions cement")
  Console.print("For a 25 kg bag of cement:")
  for name, amount in mix.scaled("cement", Fraction(25)) {
    Console.print("  {amount} kg of {name}")
  }

  yard = Map<Text, Int>.of_pairs([
    ("cement", 150),
    ("sand", 400),
    ("gravel", 900),
    ("water", 500),
    ("dye", 10),
  ])
  batch = mix.largest_batch(yard)
  Console.print("The largest batch in whole kg, limited by {batch.limited_by.join(" and ")}:")
  for name, used in batch.used {
    Console.print("  {used} kg of {name}, leaving {batch.left_over.get(name) else 0}")
  }
}

fn print_groups(heading: Str, site: Network<Text>) {
  Console.print(heading)
  for group in site.groups() { Console.print("  {group}") }
}
