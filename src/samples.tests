// Frames and parts for tests to start from.
import system { FakeDisk }
import ./rider { Rider }
import ./spacers { Spacer }
import ./units { PositiveLength }
import ./workshop { Frame, Seatpost, Stem, Workshop }

const example_files = embed "../example/"

// A disk that has the example workshop in the folder `shop`.
pub fn example_disk() -> FakeDisk {
  var disk = FakeDisk.new()
  for (name, contents) in example_files { disk.files["shop/{name}"] = copy contents }
  disk
}

// A 54 cm road frame.
pub fn road_frame() -> Frame {
  Frame {
    name: "Road",
    seat_tube: 530,
    seat_angle: 73.5,
    top_tube: 545,
    head_tube: 145,
    head_angle: 73,
    chainstay: 410,
    bb_drop: 70,
    fork_length: 370,
    fork_rake: 45,
    wheel_radius: 339,
    lower_headset: 12,
    upper_headset: 15,
    post_diameter: 27.2,
    spacer_limit: 40,
  }
}

// With upright tubes, positions can be added up by hand. The head tube's top is at (400, 600).
pub fn upright_frame() -> Frame {
  Frame {
    ..road_frame(),
    seat_tube: 500,
    seat_angle: 90,
    top_tube: 400,
    head_tube: 148,
    head_angle: 90,
  }
}

// It can show from 50 to 200 mm.
pub fn inline_post() -> Seatpost {
  Seatpost {
    name: "Inline",
    diameter: 27.2,
    length: 300,
    setback: 0,
    min_insertion: 100,
    min_extension: 50,
  }
}

// She suits the upright frame, with 150 mm of post, 20 mm of spacers and a level 100 mm stem.
pub fn upright_rider() -> Rider {
  Rider {
    saddle_height: 690,
    saddle_setback: 0,
    saddle_tolerance: 3,
    hand_height: 655,
    hand_reach: 500,
    hand_tolerance: 3,
    saddle_thickness: 40,
    rail_travel: 20,
    bar_reach: 0,
    bar_rise: 0,
    crank_length: 170,
    toe_length: 80,
  }
}

pub fn square_stem() -> Stem {
  Stem { name: "Square", length: 100, angle: 0, clamp_height: 40, flips: true }
}

pub fn spacers_of_10(count: spacers.Count) -> Spacer { Spacer { thickness: 10, count } }

// Stems of 80, 100 and 130 mm, five 10 mm spacers, and the inline post.
pub fn small_shop(frames: List<Frame>) -> Workshop {
  lengths: List<PositiveLength> = [80, 100, 130]
  stems =
    lengths.map(length => Stem { ..square_stem(), name: "Square {length.short_text()}", length })
  Workshop.new(frames, stems, [spacers_of_10(5)], [inline_post()])
}

pub const frame_columns = "name,seat_tube,seat_angle,top_tube,head_tube,head_angle,chainstay,"
  + "bb_drop,fork_length,fork_rake,wheel_radius,lower_headset,upper_headset,post_diameter,"
  + "spacer_limit"

// A drafts.csv that has the road frame under each of these names.
pub fn drafts_file(names: [Str]) -> List<u8> {
  rows = names.map(name => "{name},530,73.5,545,145,73,410,70,370,45,339,12,15,27.2,40\n")
  concat(["{frame_columns}\n", rows.join("")])
}
