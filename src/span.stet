// A length of time, as the options and a script give it.
import time

pub type Span = Duration where it >= 0s, "can't be negative"

pub fn parse_span(text: Str) -> Span? { Span.of(try time.parse_duration(text)) }
