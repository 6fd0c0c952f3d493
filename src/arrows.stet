// Mends arrow keys whose bytes arrive far apart. The parser of keys waits only 50 ms for the rest
// of one, and would take a late Up's last byte for an `A`, which rolls the grid.
import screen_io { ScreenIo }

const arrow_start = "\x1b["

pub data Mender { last_bytes: (u8, u8) = (0, 0) }

// Starts an arrow again just before its letter, if it began in an earlier piece. It doesn't matter
// whether the parser is still waiting: the first start is then none of the game's keys, or an Esc.
pub fn Mender.mend(edit self, piece: [u8]) -> List<u8> {
  var mended = List<u8>()
  for at, byte in piece {
    ends_arrow = @last_bytes is ('\x1b', '[' | 'O') and byte is 'A'..='D'

    // Any later in the piece, a letter has the whole of its start in front of it already.
    began_earlier = at < arrow_start.size
    if ends_arrow and began_earlier { mended.extend(arrow_start) }
    mended.push(byte)
    @last_bytes = (@last_bytes.1, byte)
  }

  mended
}

// The terminal, with its arrows mended.
pub data MendedScreen {}

// Tasks share the screen and its reads wait, so it can't keep the Mender in a field.
shared port SharedMender = Mender { mend }
default SharedMender = Mender {}

pub MendedScreen is ScreenIo {
  forward size, palette, is_full_screen, hold, release, draw, write, wait_for_resize, suspend

  fn read(self, max_bytes: Size) -> ScreenIo.read {
    // Mending can add one start of an arrow.
    match ScreenIo.read(max(max_bytes - arrow_start.size, 1)) {
      :bytes(piece) => :bytes(SharedMender.mend(piece))
      other => other
    }
  }
}
