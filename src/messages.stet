// What she's told on standard error, apart from the summary.
import io
import ./drawing
import ./layout { Setback }
import ./shelf { Addition, Refusal }
import ./tile { Edge }

pub const out_is_drawing: LogLine =
  "tiles: --out is the same file as --shape, and would replace your drawing (see --help)"

pub fn bad_name(name: Str) -> LogLine {
  "tiles: --use: {quoted_line(name)} isn't four edge types with commas between them (see --help)"
}

pub fn bad_drawing(fault: drawing.Fault) -> LogLine { "tiles: --shape: {fault}" }

pub fn file_error(error: io.Error) -> LogLine { "tiles: {error}" }

pub fn missing_edge(edge: Edge) -> Text {
  "tiles: the wall has no {edge.name}. More molds or a larger wall may make room."
}

// It has a second line if one of her molds was left out.
pub fn plain_added(addition: Addition) -> Text {
  added =
    with_advice("tiles: added the plain mold, since yours completed no layout", addition.cause)
  mold = addition.left_out else return "{added}"
  "{added}\ntiles: left out {mold.words()}, to keep within --molds"
}

pub fn refused(refusal: Refusal) -> LogLine {
  match refusal {
    :no_layout => {
      // Plain tiles fill any wall, so this can only be the search's doing.
      with_advice("tiles: your molds completed no layout, even with the plain mold", :gave_up)
    }
    :too_many(needed, allowed, plain_cause) => {
      over: LogLine = "tiles: the wall takes {needed} molds, but --molds allows {allowed}"
      cause = plain_cause else return over
      with_advice("{over}, counting the plain mold", cause)
    }
  }
}

// Trying again can only help if the search gave up.
fn with_advice(message: LogLine, cause: Setback) -> LogLine {
  match cause {
    :impossible => message
    :gave_up => "{message}. The search gave up, so try more --tries or another --seed."
  }
}
