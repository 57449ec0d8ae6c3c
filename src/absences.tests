import ./helpers { tails_of }

fn chosen(size: Int, required: Str, away: Str) -> Text {
  choose(["N1", "N2", "N3", "N4", "N5"], tails_of(required), tails_of(away), size).join(" ")
}

test "the next in rank takes the place of an aircraft that's away" {
  expect chosen(3, required: "N1", away: each("", "N4 N5")) == "N1 N2 N3"
  expect chosen(3, required: "N1", away: "N2") == "N1 N3 N4"
  expect chosen(3, required: "N1", away: "N2 N4") == "N1 N3 N5"
}

test "a required aircraft keeps its place, even if it's away or there's no room" {
  expect chosen(2, required: "N1", away: "N1 N2") == "N1 N3"
  expect chosen(each(-1, 0, 2), required: "N1 N4", away: "N4") == "N1 N4"
}

test "the first of the aircraft that are away make up a shortfall, and no more" {
  expect chosen(3, required: "N1", away: "N2 N3 N4") == "N1 N2 N5"
  expect chosen(3, required: "N1", away: "N1 N2 N3 N4 N5") == "N1 N2 N3"
  expect chosen(5, required: "N1", away: "N2 N5") == "N1 N2 N3 N4 N5"
}
