import ./samples { Sample }

test "a part's rows are added up, and a kit adds nothing to its contents" {
  sample = Sample { kits: ["A,B,4", "A,C,1"], stock: ["B,2", "A,3", "b,5"] }
  expect on_hand(sample.book()) == [3, 7, 0, 0]
}

test "the largest counts add up exactly" {
  sample = Sample { stock: ["A,9223372036854775807", "A,9223372036854775807"] }
  expect "{on_hand(sample.book())[0]}" == "18446744073709551614"
}
