// Puts a characteristic's ranges in order, so that they needn't be compared pair by pair.

import ./conditions { Range }
import ./definitions { Band }
import ./rules

// The least and the greatest number in the band at a position.
pub data Span { at: Size, least: F64, greatest: F64 }

// A span for each band that's a range, from the lowest up.
pub fn ascending(bands: [Band]) -> List<Span> {
  claim every span in result { is_span_of(span, bands) }
  claim every at, band in bands {
    if band.when is :range(_) {
      any span in result { span.at == at }
    }
  }

  var spans = List<Span>()
  for at, band in bands {
    if band.when is :range(range) {
      spans.push(Span { at, least: range.least(), greatest: range.greatest() })
    }
  }

  spans.sort_with((a, b) => a.least < b.least)
  spans
}

pub spec fn is_span_of(span: Span, bands: [Band]) -> Bool {
  span.at < bands.size
    and (if bands[span.at].when.is_usable() { span.least <= span.greatest })
    and every number: F64 {
      if rules.meets(:number(number), bands[span.at].when) {
        not (number < span.least or number > span.greatest)
      }
    }
}

// The positions of two bands that share a number, the earlier first. The bands have to be usable.
pub fn find_overlap(bands: [Band]) -> (Size, Size)? {
  claim if result is some((earlier, later)) { earlier <= later < bands.size }
  claim if result is none and every band in bands { band.when.is_usable() } {
    every j in 0..bands.size {
      every i in 0..j {
        if bands[j].when is :range(_) { rules.are_apart(bands[i].when, bands[j].when) }
      }
    }
  }

  spans = ascending(bands)
  for next in 1..spans.size {
    invariant if every span in spans { span.least <= span.greatest } {
      every j in 0..min(next, spans.size) {
        every i in 0..j { spans[i].greatest < spans[j].least }
      }
    }

    lower = spans[next - 1]
    upper = spans[next]
    if lower.greatest >= upper.least { return (min(lower.at, upper.at), max(lower.at, upper.at)) }
  }

  none
}

// Whether a usable range shares a number with one of some spans, which are ascending and apart.
pub fn any_overlaps(spans: [Span], range: Range) -> Bool {
  nearest = spans.get(spans.partition_point(span => span.greatest < range.least()))
  nearest is some(span) and span.least <= range.greatest()
}
