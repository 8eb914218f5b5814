// A wait in large type, where a range may not fit on one line.
import ../../share/forecast { Quote }
import ./wording

// It breaks after the dash, since "50 min–1" above "h 10 min" is easily misread.
pub view QuotedWait(wait: Quote) {
  live words = wording.estimate(wait)

  (start, high_end) = @words.cut_text("–")

  {start}
  if high_end is some(rest) { "–" <span style.white-space="nowrap">{rest}</span> }
}
