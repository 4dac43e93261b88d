fn order(take edges: List<(Text, List<Text>)>) -> List<(Text, Size)> {
  finishing_order(Map.of_pairs(edges)).into_list()
}

test "a name is finished after the names that it leads to" {
  expect order([("a", ["b", "c"]), ("b", ["c"]), ("c", []), ("d", ["a"])])
    == [("c", 0), ("b", 1), ("a", 2), ("d", 3)]
}

test "a loop is followed once" {
  expect order([("a", ["a", "b"]), ("b", ["a", "b"])]) == [("b", 0), ("a", 1)]
}
