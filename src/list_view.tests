import ./program { down, left, rider_keys, right, screen_after, topped }
import ./samples

with Fs, Disk, FileInfo, FileControl = samples.example_disk()

// The whole list.

test "every frame is listed until the rider is complete" {
  screen = screen_after("700\r205\r620\r")
  expect screen.contains("All frames: 12") and screen.contains("Lev's hardtail")
}

test "the whole list has each frame's tubes, stack and reach" {
  rows = screen_after("").rows(:right)
  expect rows[0] == "Frame Seat Top Stack Reach" and rows[4] == "Dev's road 54 530 545 561 379"
}

// The frames that fit.

test "the list narrows as the last position is typed, with the most room first" {
  screen = screen_after("700\r205\r620\r470")
  expect screen.contains("Frames that fit: 5 of 12")
  expect screen.listed() == ["Cleo", "Dev", "Bo", "Eli", "Hana"]
}

test "each row of the list has its own frame's numbers, and every overlap is red" {
  screen = screen_after(rider_keys + each("", "\t", "\t" + down))
  expect screen.rows(:right)[..7] == [
    "Frame Room Saddle Hands Toe",
    "Cleo's road 52 ±10 0.4 0.6 -11.5",
    "Dev's road 54 ±5 0.6 4.1 -13.1",
    "Bo's crit bike ±0 0.6 0.5 -17.4",
    "Eli's audax ±0 0.4 2.2 -3.0",
    "Hana's randonneur ±0 0.4 2.7 24.1",
    "",
  ]
  expect screen.colored(:red) == ["-11.5", "-13.1", "-17.4", "-3.0"]
  expect screen.colored(:green) == ["±10", "±5"]
  expect screen.colored(:yellow) == ["±0", "±0", "±0"]
}

test "a wider tolerance lets more frames in" {
  expect screen_after(rider_keys + down + right.repeat(5)).contains("Frames that fit: 9 of 12")
}

test "the same four frames fit with no top spacer and with one of 5" {
  expect screen_after(topped("")).shows("Top spacer 0 │")
    and screen_after(topped("")).shows("One spacer from your")
  expect screen_after(topped(each("", "5"))).listed() == ["Bo", "Gus", "Dev", "Cleo"]
}

// The closest frames, when none fits.

test "when nothing fits, it says so and lists the closest frames first" {
  screen = screen_after("1000\r205\r620\r470")
  expect screen.contains("Frames that fit: 0 of 12") and screen.contains("No frame fits")
  expect screen.listed().size == 12 and screen.listed().last() == "Ada"
}

test "when nothing fits, a miss is red only if it's outside its own tolerance" {
  screen = screen_after("1000\r205\r620\r470\r161.3\r2.7")
  expect screen.rows(:right)[1..5] == [
    "Frame Saddle off Hands off",
    "Hana's randonneur 193.8 2.7",
    "Gus's track 55 194.7 5.2",
    "Kit's road 61 161.3 37.9",
  ]
  expect screen.colored(:red)[1..5] == ["193.8", "194.7", "5.2", "37.9"]
}

test "a frame with no post or no stem says which it lacks" {
  Fs.files["shop/stems.csv"] = copy "name,length,angle,clamp_height,flips\n".bytes
  Fs.files["shop/seatposts.csv"] = Fs.files["shop/seatposts.csv"].replace("30.9", "25.4")
  rows = screen_after(rider_keys).rows(:right)
  expect rows.has("Lev's hardtail no post no stem") and rows.has("Dev's road 54 0.4 no stem")
}

test "nothing fits under a top spacer that's out of stock, and the list says why" {
  Fs.files["shop/spacers.csv"] = Fs.files["shop/spacers.csv"].replace("5,2", "5,0")
  screen = screen_after(topped("5"))
  expect screen.contains("Frames that fit: 0 of 12")
  expect screen.rows(:right)[2..14].all(row => row.ends_with(" no spacer"))
  expect screen_after(topped("5" + left)).shows("Bo's crit bike ±")
}

// Saved drafts.

test "a saved draft is marked in each list, and follows the past frame that it ties with" {
  Fs.files["shop/drafts.csv"] = samples.drafts_file(["Twin"])
  expect screen_after("").contains("All frames: 13")
  expect screen_after("").rows(:right)[12..14]
    == ["Lev's hardtail 440 625 620 447", "Twin draft 530 545 561 379"]

  expect screen_after(rider_keys).contains("Frames that fit: 6 of 13")
  expect screen_after(rider_keys).rows(:right)[2..4]
    == ["Dev's road 54 ±5 0.6 4.1 -13.1", "Twin draft ±5 0.6 4.1 -13.1"]

  misses = screen_after("1000\r205\r620\r470").rows(:right)
  dev = misses.find_where(row => row.starts_with("Dev's")) else panic("every frame is listed")
  expect misses[dev + 1] == misses[dev].replace("Dev's road 54", "Twin draft")
}
