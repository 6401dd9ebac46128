import ./read_back { as_text }

const frame = Frame { width: 30, height: 20, repeat: :both }

// Cuts one outline, which is written as "x,y x,y".
fn cut_up(outline: Str) -> List<Text> {
  points = outline.words().map(word => {
    [x, y] = word.split(',').filter_map(number => number.to_int()) else panic("not a point")
    Point { x, y }
  })

  frame.cut([Line { points }]).map(as_text)
}

test "a sliver that reaches over a join shows at the opposite edge" {
  expect cut_up("5,5 10,10 5,15 -2,10 5,5") == ["30,9 30,11 28,10", "5,5 10,10 5,15 0,11 0,9"]
}

test "a step that passes a corner is cut at both joins" {
  expect cut_up("-2,5 5,-2 10,5 5,10 -2,5")
    == ["3,0 6,0 10,5 5,10 0,6 0,3", "30,3 30,6 28,5", "5,18 6,20 3,20"]
}

test "a blob and the hole that it fills are cut at the same points, even at a half" {
  expect cut_up("5,5 10,10 5,14 -5,9 5,5")[0] == "30,7 30,12 25,9"
  expect cut_up("5,5 -5,9 5,14 10,10 5,5")
    == ["0,0 30,0 30,7 25,9 30,12 30,20 0,20 0,12 5,14 10,10 5,5 0,7"]
}

test "a blob whose holes don't cross a join lies all around the frame" {
  expect cut_up("5,0 0,5 5,10 10,5 5,0") == ["0,0 30,0 30,20 0,20", "5,0 0,5 5,10 10,5"]
}
