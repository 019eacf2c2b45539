import ./samples { sensitive_of }

fn balanced(sensitives: [Sensitive]) -> List<List<Size>> {
  var near: List<Size> = [0], far: List<Size> = [1, 2, 3]
  balance(edit near, edit far, 2, sensitives)
  [near.sorted(), far.sorted()]
}

test "a part is filled with the nearest rows" {
  expect balanced([sensitive_of("abab", 50)]) == [[0, 1], [2, 3]]
}

test "a row that's one too many is exchanged for the nearest that breaks no other limit" {
  expect balanced([sensitive_of("aabb", 50)]) == [[0, 2], [1, 3]]
  expect balanced([sensitive_of("aabb", 50), sensitive_of("xyxy", 50)]) == [[0, 3], [1, 2]]
}

test "so is one that's too many for the other part" {
  expect balanced([sensitive_of("..ff", 50)]) == [[0, 2], [1, 3]]
}

test "it gives up if there's no way" {
  expect balanced([sensitive_of("aabb", 50), sensitive_of("xyxy", 50), sensitive_of("pqqp", 50)])
    == [[0, 1], [2, 3]]
}
