test "an address is named by the last label before it" {
  labels: Map<Text, Int> = Map.of_pairs([("a", 4), ("b", 4), ("c", 16)])
  expect [0, 4, 12, 16].map(at => label_for(u16(at), labels)) == ["", "b", "b+8", "c"]
}
