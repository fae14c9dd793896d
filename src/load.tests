import ./samples
import ./units

with Fs, Disk = samples.example_disk()

fn edit_file(name: Str, from: Str, to: Str) {
  Fs.files["shop/{name}"] = Fs.files["shop/{name}"].replace(from, to)
}

fn refusal() -> Text {
  _ = read_workshop("shop") catch e { return e.message }
  "accepted"
}

test "frames are read by their column names" {
  frames = read_workshop("shop").frames
  expect frames.size == 12
  expect frames[1].name == "Bo's crit bike" and frames[1].seat_angle == 74.5
}

test "a number that's out of range is refused, with its place" {
  edit_file("frames.csv", "500,74.5", "500,745")
  expect refusal() == "shop/frames.csv: seat_angle: must be 30 to 90, on line 3"
}

test "a missing column is refused" {
  edit_file("frames.csv", "spacer_limit", "spacers")
  expect refusal().starts_with("shop/frames.csv: spacer_limit: there's no column with this name")
}

test "a chainstay that can't reach the axle is refused" {
  edit_file("frames.csv", "395,55", "39.5,55")
  expect refusal() == "shop/frames.csv: the chainstay has to be longer than bb_drop, on line 2"
}

test "a missing file is refused" {
  _ = Fs.files.swap_remove("shop/frames.csv")
  expect refusal() == "shop/frames.csv: no such file or folder"
}

test "parts are read, and the stacks reach the highest limit of any frame" {
  shop = read_workshop("shop")
  expect shop.stems.size == 9 and shop.stems[0].flips and not shop.stems[8].flips
  expect shop.seatposts[1].setback == 20 and shop.seatposts[1].min_insertion == 100
  expect shop.stacks.map(stack => stack.height).max() == 52.5
}

test "part of a spacer is refused" {
  edit_file("spacers.csv", "5,2", "5,2.5")
  expect refusal().starts_with("shop/spacers.csv: count:")
}

test "a seatpost with no minimum insertion is refused" {
  edit_file("seatposts.csv", "0,90,", each("0,,", "0,0,"))
  expect refusal().starts_with("shop/seatposts.csv: min_insertion:")
}

test "a seatpost that's shorter than its limits is refused" {
  edit_file("seatposts.csv", "27.2,330", "27.2,33")
  expect refusal().contains("add up to more than the length, on line 2")
}

test "a spreadsheet's extras are accepted" {
  Fs.files["shop/spacers.csv"] = copy "\u{feff}count,note,thickness\r\n3,carbon, 5.00\r\n".bytes
  expect read_workshop("shop").spacers == [Spacer { thickness: 5, count: 3 }]
}

test "drafts come after the past frames" {
  Fs.files["shop/drafts.csv"] = samples.drafts_file(["Road", "Again"])
  shop = read_workshop("shop")
  expect shop.frames.size == 14 and shop.frames[12] == samples.road_frame()
  expect not shop.is_draft(11) and shop.is_draft(12) and shop.is_draft(13)
}

test "the stacks reach a draft's limit too" {
  edit_file("spacers.csv", "10,4", "10,9")
  Fs.files["shop/drafts.csv"] = samples.drafts_file(["Road"]).replace("27.2,40", "27.2,90")
  expect read_workshop("shop").stacks.map(stack => stack.height).max() == 90
}

test "an empty drafts.csv has no drafts" {
  Fs.files["shop/drafts.csv"] = each([], samples.drafts_file([]))
  expect read_workshop("shop").frames.size == 12
}

test "a bad draft is refused, with its place" {
  Fs.files["shop/drafts.csv"] = samples.drafts_file(["Road", " "])
  expect refusal() == "shop/drafts.csv: name: can't be blank, on line 3"
}

test "a drafts.csv that can't be read isn't taken for a missing one" {
  Fs.files["shop/drafts.csv"] = samples.drafts_file(["Road"])
  Fs.denied = ["shop/drafts.csv"]
  expect refusal() == "shop/drafts.csv: access is denied"
}

test "a stem's angle that's marked from the steerer is refused, with how to write it" {
  edit_file("stems.csv", ",70,-6,", ",70,{each("84", "-73", "45.01", "-45.01")},")
  expect refusal()
    == "shop/stems.csv: angle: must be -45 to 45, so write a stem marked 84° as -6, on line 2"
}

test "a stem's angle can be 45° either way" {
  angle: Int = each(45, -45)
  edit_file("stems.csv", ",70,-6,", ",70,{angle},")
  expect read_workshop("shop").stems[0].angle == units.Degrees(angle)
}

test "a seat tube or a top tube in centimeters is refused, in a past frame or a draft" {
  (column, numbers) = each(("seat_tube", "51,74,535"), ("top_tube", "510,74,99.9"))
  file = each("frames.csv", "drafts.csv")
  Fs.files["shop/drafts.csv"] = Fs.files["shop/frames.csv"]
  edit_file(file, "510,74,535", numbers)
  expect refusal()
    == "shop/{file}: {column}: must be 100 to 3000, since lengths are in millimeters, on line 4"
}

test "a seat tube and a top tube can be 100 mm" {
  edit_file("frames.csv", "510,74,535", "100,74,100")
  Fs.files["shop/drafts.csv"] = Fs.files["shop/frames.csv"]
  expect read_workshop("shop").frames.count(frame => frame.seat_tube + frame.top_tube == 200) == 2
}

type RealTube = Int where 100 <= it <= 999
type RealStemAngle = Int where -44 <= it <= 44

test "any real tube is read in millimeters, and refused in other units" (mm: RealTube) {
  (before, after) = each(("", ",74,535"), ("510,74,", ""))
  mm_per_unit = each(1.0, 10.0, 25.4)
  edit_file("frames.csv", "510,74,535", "{before}{(F64(mm) / mm_per_unit).to_fixed(1)}{after}")
  expect refusal().contains(if mm_per_unit == 1.0 { "accepted" } else { "in millimeters" })
}

test "any real stem is read from square, and refused from the steerer" (angle: RealStemAngle) {
  square = each(0, 90, -90)
  edit_file("stems.csv", ",70,-6,", ",70,{square + angle},")
  expect refusal().contains(if square == 0 { "accepted" } else { "84° as -6" })
}
