import ../rules/helpers { at, sketch }

expect squares([at(2, 1)]) == "M80 40h40v40h-40z"
expect outline([at(0, 0), at(1, 0)]) == "M0 0h40M0 40h40M0 0v40M40 0h40M80 0v40M40 40h40"
expect border_line(Survey(sketch(["###", "###"]))) == "M0 80L120 80L120 0"
expect road_line([at(0, 1), at(1, 1)]) == "M0 60Q40 60 50 60Q60 60 60 60"

test "a neck is drawn in the color of the country that it joins, and the border goes round it" {
  joined = Survey(sketch(["#.", ".#"]))
  expect necks(joined, :aldory) == "M27 40L40 27L53 40L40 53z" and necks(joined, :brevia) == ""
  expect border_line(joined) == "M0 40L27 40L40 53L40 80L80 80L80 40L53 40L40 27L40 0"
  expect necks(Survey(sketch([".#", "#."])), :aldory) == ""
}
