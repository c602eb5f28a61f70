// Packs and unpacks series of 4K screens, and prints a digest of each packet. test/cores.sh
// compares what it prints on different numbers of cores.
import codec
import sha256
import ../demo/board { draw_board }
import ../demo/collage { Collage }
import ../demo/desk { Content, Desk, Habits }
import ../demo/drawing { Font, Pane }
import ../demo/floor { Floor }
import ../demo/page { draw_page }
import ../smoothtext { Screen }
import ./ends { Ends }

// The smaller dictionary keeps filling up, and then it matters which strip's cells come first.
const limits = [200_000, smoothtext.default_memory_limit]
const allowances = [0, 3 * 3840 * 2160]

fn print_digests(count: Int, next_screen: fn() -> Screen) {
  var all = limits.flat_map(limit => allowances.map(allowance => Ends.new(limit, allowance)))
  for _ in 0..count {
    screen = next_screen()
    for edit ends in all { Console.print(codec.hex(sha256.sha256(ends.send(screen)))) }
  }
}

fn main() {
  var floor = Floor.new(1), collage = Collage.new(1, 3840, 2160)
  print_digests(11, () => floor.next_screen())
  print_digests(5, () => collage.next_screen(2000))

  var desk = Desk.new(1, 3840, 2160)
  for i, content in Content.all {
    pane = Pane { left: 760 * i, top: 100, width: 750, height: 2000 }
    desk.add(pane, Habits {
      content,
      is_sideways: i % 2 == 0,
      scrolls: 0.7,
      max_step: 50,
      ticks: 5,
    })
  }

  print_digests(4, () => desk.next_screen())

  // This is a board, a page, and the board again.
  var is_page = true
  print_digests(3, () => {
    is_page = not is_page
    if is_page {
      draw_page(3840, 2160, 0xff_ff_ff, 1, () => 0)
    } else {
      draw_board(3840, 2160, Font.new(12, :twice), 1).0
    }
  })
}
