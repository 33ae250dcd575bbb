import ../rules/villages { Village }

test "a count below nothing gets a proper minus sign" {
  expect euler_sum(Village.thrice.world()) == "1 post − 6 joins + 3 fields = −2"
  expect conclusion(:dyck)
    == "The only closed surface with one side and a count of −1 is Dyck's surface."
}

test "every surface has its textbook name" {
  expect Surface.all.map(found => conclusion(found).replace("The only closed surface with ", ""))
    == [
      "two sides and a count of 2 is a sphere.",
      "two sides and a count of 0 is a doughnut.",
      "two sides and a count of −2 is a double doughnut.",
      "one side and a count of 1 is a projective plane.",
      "one side and a count of 0 is a Klein bottle.",
      "one side and a count of −1 is Dyck's surface.",
      "one side and a count of −2 is a Klein bottle with a handle.",
      "one side and a count of −3 is a projective plane with two handles.",
    ]
}
