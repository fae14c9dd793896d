// What holds on the list and in an open frame alike.
import ./program { down, open_keys, rider_keys, screen_after, start }
import ./samples

with Fs, Disk, FileInfo, FileControl = samples.example_disk()

test "no keys or clicks break the screen" (starts_open: Bool, choices: List<u8>) {
  set_time_limit(120s)
  var program = start(if starts_open { open_keys } else { rider_keys })
  for choice in choices {
    program.send_any(choice)
    app = program.app
    expect app.search?.rider == app.form.rider()
    expect app.form.top_spacer() is none or app.form.top_spacer() == app.shop.top_spacer
  }
}

test "a screen of any size can be drawn" (columns: u8, rows: u8, is_open: Bool) {
  var program = start(if is_open { open_keys } else { rider_keys })
  program.resize(columns, rows)
}

test "a draft is marked once on every screen, however long its name" {
  Fs.files["shop/drafts.csv"] =
    samples.drafts_file([each("x", "Road ", "日本").repeat(each(1, 60))])
  keys = each("", rider_keys, "1000\r205\r620\r470", rider_keys + "\t" + down.repeat(2) + "\r")
  (above_the_keys, _) = screen_after(keys).text().cut_last('\n')
  expect above_the_keys.count("draft") == 1
}
