import ../demo/page { Prose }
import ./mask_table { Mask }
import ./packet
import ./picture { Picture }
import ./series

// Packs a page of words in one ink, and returns what was forgotten first.
fn forgetting_for(
  ink: u32,
  seed: Int,
  vocabulary: Int,
  edit dictionary: Dictionary,
) -> Forgetting? {
  page = Prose { width: 1000, height: 80, inks: [ink], vocabulary }.draw(line => 100 * seed + line)
  packed =
    series.pack(Picture { width: 1000, height: 80, rgb: page.rgb }, 0, :nothing, edit dictionary)
  expect packed.overdue == :nothing
  packet.read(packed.bytes)?.header.forgetting
}

test "a full dictionary is kept for a page that it mostly knows, and forgotten for one it doesn't" {
  set_time_limit(120s)
  var dictionary = Dictionary.new(200_000)
  for seed in 0..3 { _ = forgetting_for(0, seed, 40, edit dictionary) }
  while dictionary.masks.has_room(1) {
    _ = dictionary.learn(Mask { width: 1, height: 1, coverage: [9] })
  }

  // This page has a few new words.
  expect forgetting_for(0, 3, 42, edit dictionary) == :nothing
  expect forgetting_for(0x80_00_00, 0, 40, edit dictionary) == :everything
}
