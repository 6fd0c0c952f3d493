// Mends arrow keys whose bytes arrive far apart. The parser of keys waits only 50 ms for the rest
// of one, and would take a late Up's last byte for an `A`, which rolls the grid.
import screen_io { ScreenIo }

const arrow_start = "\x1b["

// The terminal, with its arrows mended. Tasks share it and it waits, so `Arrows` keeps its state.
pub data MendedScreen {}

pub MendedScreen is ScreenIo {
  forward size, palette, is_full_screen, hold, release, draw, write, wait_for_resize, suspend

  fn read(self, max_bytes: Size) -> ScreenIo.read {
    // Mending can add one start of an arrow.
    match ScreenIo.read(max(max_bytes - arrow_start.size, 1)) {
      :bytes(piece) => :bytes(Arrows.mend(piece))
      other => other
    }
  }
}

pub port Arrows {
  mend(piece: [u8]) -> List<u8>
}

pub shared type ArrowMender { last_bytes: (u8, u8) }

pub fn ArrowMender.new() -> ArrowMender { ArrowMender { last_bytes: (0, 0) } }

pub ArrowMender is Arrows {
  // Starts an arrow again just before its letter, if it began in an earlier piece. It doesn't
  // matter whether the parser is still waiting: the first start is then none of the game's keys, or
  // an Esc.
  fn mend(edit self, piece: [u8]) -> List<u8> {
    var mended = List<u8>()
    for at, byte in piece {
      if at < 2 and @last_bytes is ('\x1b', '[' | 'O') and byte is 'A'..='D' {
        mended.extend(arrow_start)
      }

      mended.push(byte)
      @last_bytes = (@last_bytes.1, byte)
    }

    mended
  }
}
