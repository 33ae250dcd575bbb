import ../rules/outing { Outing }
import ../rules/villages { Village, laid_out }

test "a count below nothing gets a proper minus sign" {
  expect euler_sum(Village.thrice.world()) == "1 post − 6 joins + 3 fields = −2"
  expect conclusion(:dyck)
    == "The only closed surface with one side and a count of −1 is Dyck's surface."
}

test "a slow survey loses a star for its days and one for its wrong maps" {
  score = Score { days: 3, crossings: 20, wrong_maps: 2 }
  expect feat(score) == "20 crossings over 3 days, after 2 wrong maps" and score.stars() == 1
}

test "a wrong partner is named by the edge that was left" {
  outing = Outing.after(Village.contrary.world(), [:cross(:bottom)])
  expect objection(laid_out(1, "0t-0r 0b-0l"), outing.notebook).ends_with(
    "a sphere. Look again at crossing 1, which left R by its bottom edge and came out somewhere else. This goes by the letters as they're printed on your map."
  )
}

test "every surface has its textbook name" {
  expect Surface.all.map(found => conclusion(found).replace("The only closed surface with ", ""))
    == [
      "two sides and a count of 2 is a sphere.",
      "two sides and a count of 0 is a doughnut.",
      "two sides and a count of −2 is a double doughnut.",
      "one side and a count of 1 is a projective plane.",
      "one side and a count of 0 is a Klein bottle.",
      "one side and a count of −1 is Dyck's surface.",
      "one side and a count of −2 is a Klein bottle with a handle.",
      "one side and a count of −3 is a projective plane with two handles.",
    ]
}
