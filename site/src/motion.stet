// Eases the yarn from one shape into the next, so that a stitch can be seen to come undone.
import ./bench
import ./picture/yarn

const milliseconds = 320.0

pub var spans = yarn.lay_out(bench.piece)

// When either of these changes, it's another view or another fabric, and there's nothing to ease.
var drawn = (bench.piece.facing, bench.piece.pattern)

task follow_the_work {
  restart on bench.piece

  (from, to) = (@spans, yarn.lay_out(bench.piece))
  scene = (bench.piece.facing, bench.piece.pattern)
  if scene == @drawn
      and from != to
      and not Window.matches_media("(prefers-reduced-motion: reduce)") {
    start = await Window.next_frame()
    loop {
      now = await Window.next_frame()
      time_left = 1.0 - (now - start) / milliseconds
      if time_left <= 0.0 { break }
      @spans = yarn.blend(from, to, 1.0 - time_left * time_left)
    }
  }

  @drawn = scene
  @spans = to
}
