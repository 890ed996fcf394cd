// What she's told on standard error, apart from the summary.
import ./layout { Setback }
import ./shelf { Addition, Refusal }

// It has a second line if one of her molds was left out.
pub fn plain_added(addition: Addition) -> Text {
  added: LogLine = "tiles: added the plain mold, since yours completed no layout"
  var notice = "{with_advice(added, addition.cause)}"
  if addition.left_out is some(mold) {
    notice.add("\ntiles: left out {mold.words()}, to keep within --molds")
  }

  notice
}

pub fn refused(refusal: Refusal) -> LogLine {
  match refusal {
    :no_layout => {
      // Plain tiles fill any wall, so this can only be the search's doing.
      with_advice("tiles: your molds completed no layout, even with the plain mold", :gave_up)
    }
    :too_many(needed, allowed, plain_cause) => {
      over: LogLine = "tiles: the wall takes {needed} molds, but --molds allows {allowed}"
      cause = plain_cause else return over
      with_advice("{over}, counting the plain mold", cause)
    }
  }
}

// Trying again can only help if the search gave up.
fn with_advice(message: LogLine, cause: Setback) -> LogLine {
  match cause {
    :impossible => message
    :gave_up => "{message}. The search gave up, so try more --tries or another --seed."
  }
}
