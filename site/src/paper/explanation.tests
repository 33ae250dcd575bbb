import ../rules/outing { Outing }
import ../rules/villages { Village, laid_out }

test "a slow survey loses a star for its days and one for its wrong maps" {
  score = Score { days: 3, crossings: 20, wrong_maps: 2 }
  expect feat(score) == "20 crossings over 3 days, after 2 wrong maps" and score.stars() == 1
}

test "a wrong partner is named by the edge that was left" {
  outing = Outing.after(Village.contrary.world(), [:cross(:bottom)])
  expect objection(laid_out(1, "0t-0r 0b-0l"), outing.notebook).ends_with(
    "a sphere. Look again at crossing 1, which left R by its bottom edge and came out somewhere else. This goes by the letters as they're printed on your map."
  )
}
