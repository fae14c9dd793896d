// Frames and parts for tests to start from.
import system { FakeDisk }
import ./workshop { Frame }

const example_files = embed "../example/"

// A disk that has the example workshop in the folder `shop`.
pub fn example_disk() -> FakeDisk {
  var disk = FakeDisk.new()
  for (name, contents) in example_files { disk.files["shop/{name}"] = copy contents }
  disk
}

// A 54 cm road frame.
pub fn road_frame() -> Frame {
  Frame {
    name: "Road",
    seat_tube: 530,
    seat_angle: 73.5,
    top_tube: 545,
    head_tube: 145,
    head_angle: 73,
    chainstay: 410,
    bb_drop: 70,
    fork_length: 370,
    fork_rake: 45,
    wheel_radius: 339,
    lower_headset: 12,
    upper_headset: 15,
    post_diameter: 27.2,
    spacer_limit: 40,
  }
}

// With upright tubes, positions can be added up by hand. The head tube's top is at (400, 600).
pub fn upright_frame() -> Frame {
  Frame {
    ..road_frame(),
    seat_tube: 500,
    seat_angle: 90,
    top_tube: 400,
    head_tube: 148,
    head_angle: 90,
  }
}
