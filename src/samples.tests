// The example workshop, for tests to start from.
import system { FakeDisk }

const example_files = embed "../example/"

// A disk that has the example workshop in the folder `shop`.
pub fn example_disk() -> FakeDisk {
  var disk = FakeDisk.new()
  for (name, contents) in example_files { disk.files["shop/{name}"] = copy contents }
  disk
}
