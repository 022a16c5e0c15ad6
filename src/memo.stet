// Keeps what was worked out for each round of the clock, for as long as it would come out the same.
import parallel
import ./stops { Span }

// `span` runs from the start of the round to the end of the readings that were looked at.
data Answer<K, V> { span: Span, key: K, value: V }

// A key has all that its value is worked out from, but for the log.
pub type Memo<K, V> { answers: Map<Int, Answer<K, V>> }

pub fn Memo.new<K, V>() -> Memo<K, V> { Memo { answers: Map() } }

// Returns each key's value. No two keys are for the same round.
pub fn Memo.recall<K: Equal + Copy, V: Copy + Owned>(
  edit self,
  keys: [K],
  span_of: fn(K) -> Span,
  work_out: pure fn(K) -> V,
) -> List<V> {
  from keys

  missing =
    keys.filter(key => not (@answers.get(span_of(key).start) is some(answer) and answer.key == key))
  for at, value in take parallel.map(missing, key => work_out(key)) {
    span = span_of(missing[at])
    @answers[span.start] = Answer { span, key: missing[at], value }
  }

  keys.map(key => @answers.get(span_of(key).start)?.value else panic("it's been worked out"))
}

// Forgets whatever isn't wholly within this span.
pub fn Memo.keep_only<K, V>(edit self, kept: Span) {
  @answers.retain((_, answer) => kept.start <= answer.span.start and answer.span.end <= kept.end)
}
