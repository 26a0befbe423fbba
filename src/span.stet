// A length of time, as the options and a script give it.
import random
import time

pub type Span = Duration where it >= 0s, "can't be negative"

pub fn parse_span(text: Str) -> Span? { Span.of(try time.parse_duration(text)) }

pub fn random_span(edit rng: random.Rng, most: Duration) -> Duration {
  rng.between(0, most.micros()) * 1us
}
