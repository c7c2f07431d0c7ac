import ./samples { sample_table }

test "a table is described guest by guest" {
  expect describe_table(sample_table())
    == "The Fox has a full red cup, an empty blue cup and an empty red bowl. "
      + "The Bear has an empty yellow cup. "
      + "The Owl has a full blue bowl and a full yellow jug. The Hare has nothing."
}
