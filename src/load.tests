import ./samples

with Fs, Disk = samples.example_disk()

fn edit_file(name: Str, from: Str, to: Str) {
  Fs.files["shop/{name}"] = Fs.files["shop/{name}"].replace(from, to)
}

fn refusal() -> Text {
  _ = read_workshop("shop") catch e { return e.message }
  "accepted"
}

test "frames are read by their column names" {
  frames = read_workshop("shop").frames
  expect frames.size == 12
  expect frames[1].name == "Bo's crit bike" and frames[1].seat_angle == 74.5
}

test "a number that's out of range is refused, with its place" {
  edit_file("frames.csv", "500,74.5", "500,745")
  expect refusal() == "shop/frames.csv: seat_angle: must be 30 to 90, on line 3"
}

test "a missing column is refused" {
  edit_file("frames.csv", "spacer_limit", "spacers")
  expect refusal().starts_with("shop/frames.csv: spacer_limit: there's no column with this name")
}

test "a chainstay that can't reach the axle is refused" {
  edit_file("frames.csv", "395,55", "39.5,55")
  expect refusal() == "shop/frames.csv: the chainstay has to be longer than bb_drop, on line 2"
}

test "a missing file is refused" {
  _ = Fs.files.swap_remove("shop/frames.csv")
  expect refusal() == "shop/frames.csv: no such file or folder"
}
