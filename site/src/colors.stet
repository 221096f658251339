// The colors that tell the seasons apart. They're here and not in a style sheet, so that everything
// of one season is drawn alike, and a test can read back the color itself.
import ./goods { Season }

pub table of(season: Season) -> Literal {
  :spring => "#62cf9a"
  :autumn => "#f7923a"
  :winter => "#93c2fa"
}

pub const price: Literal = "#fffdf6"
