// The colors that the picture shares with the timeline and the lists.
import ./rules/contact { Thing }

// These two are style.css's --amber and --followed, so change them there too. One marks the first
// departure, and the other a chosen line.
pub const amber = "#ffc65c"
pub const followed = "#6fe0ff"

// Each ball has one color everywhere.
pub table color_of(thing: Thing) -> Literal {
  :ball(1) => "#ff6b5e"
  :ball(2) => "#4fb3ff"
  :ball(3) => "#5fd38a"
  :ball(4) => "#c592ff"
  :ball(5) => "#ffe14d"
  :ball(6) => "#ff8fcb"
  :ball(7) => "#45dcd6"
  :ball(_) => "#f4f1ea"
  :roll    => "#e5a04c"
  :prop(_) => "#a9b2c6"
}
