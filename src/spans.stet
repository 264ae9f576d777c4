// Sets of numbers, written as ranges. They number one side's posts, or the bytes of a file.
import json { Json }
import ./post { Count, Number }

pub data Span { first: Number, last: Number } where first <= last

pub Span is Json

pub fn Span.size(self) -> Int { @last - @first + 1 }

pub spec fn covers(spans: [Span], number: Int) -> Bool {
  any span in spans { span.first <= number <= span.last }
}

pub fn has(spans: [Span], number: Int) -> Bool {
  claim result == covers(spans, number)

  spans.any(span => span.first <= number <= span.last)
}

// Returns the same numbers, with each run of neighbors as one span.
pub fn of(numbers: [Number]) -> List<Span> {
  claim every n: Number { covers(result, n) == numbers.has(n) }

  var found = List<Span>()
  for number in numbers {
    if found.last() is some(run) and run.last + 1 == number {
      found[found.size - 1] = Span { first: run.first, last: number }
    } else {
      found.push(Span { first: number, last: number })
    }
  }

  found
}

spec fn rises_within(numbers: [Number], after: Int, through: Int) -> Bool {
  every i in 0..numbers.size {
    after < numbers[i] <= through and every j in 0..i { numbers[j] < numbers[i] }
  }
}

// Returns the numbers above `after`, up to `through`, that aren't present. Those that are present
// have to be in rising order, and in that range.
pub fn gaps(present: [Number], after: Count, through: Count) -> List<Span> {
  claim if rises_within(present, after, through) {
    every n: Number {
      covers(result, n) == (after < n <= through and not present.has(n))
    }
  }

  var found = List<Span>(), previous: Count = after
  for at, number in present {
    invariant previous == if at == 0 { after } else { present[at - 1] }
    invariant if rises_within(present, after, through) {
      every n: Number {
        covers(found, n) == (after < n <= previous and not present.has(n))
      }
    }

    if number > previous + 1 { found.push(Span { first: previous + 1, last: number - 1 }) }
    previous = number
  }

  if previous < through { found.push(Span { first: previous + 1, last: through }) }
  found
}

// Returns the number before the first span that begins after `from`, or `through` if that's less.
pub fn end_of_gap(spans: [Span], from: Number, through: Count) -> Count {
  claim result <= through
  claim if not covers(spans, from) {
    every n in from..=result { not covers(spans, n) }
  }

  var end = through
  for span in spans {
    if from < span.first <= end { end = span.first - 1 }
  }

  end
}

// Returns the spans' numbers that are also in `kept`.
pub fn within(spans: [Span], kept: Span) -> List<Span> {
  claim every n: Int {
    covers(result, n) == (covers(spans, n) and kept.first <= n <= kept.last)
  }

  var found = List<Span>()
  for span in spans {
    (first, last) = (max(span.first, kept.first), min(span.last, kept.last))
    if first <= last { found.push(Span { first, last }) }
  }

  found
}

// Returns the spans' numbers that aren't in `cut`.
pub fn without(spans: [Span], cut: Span) -> List<Span> {
  claim every n: Int {
    covers(result, n) == (covers(spans, n) and not (cut.first <= n <= cut.last))
  }

  var found = List<Span>()
  for span in spans {
    if span.first < cut.first {
      found.push(Span { ..span, last: min(span.last, cut.first - 1) })
    }

    if span.last > cut.last {
      found.push(Span { ..span, first: max(span.first, cut.last + 1) })
    }
  }

  found
}

// Returns the same numbers in rising order, in as few spans as they take.
pub fn merged(spans: [Span]) -> List<Span> {
  claim every n: Int { covers(result, n) == covers(spans, n) }

  rising = spans.sorted_by(span => span.first)
  var found = List<Span>()
  for at, span in rising {
    invariant every n: Int { covers(found, n) == covers(rising[..at], n) }
    invariant every run in found, i in at..rising.size { run.first <= rising[i].first }

    if found.last() is some(run) and span.first <= run.last + 1 {
      found[found.size - 1] = Span { ..run, last: max(run.last, span.last) }
    } else {
      found.push(span)
    }
  }

  found
}

// The spans' numbers, one by one.
pub spec fn listed(spans: [Span]) -> [Int] {
  claim every n: Int { result.has(n) == covers(spans, n) }

  span = spans.first() else return []
  prove every n in span.first..=span.last {
    range_list(span.first, span.last + 1)[n - span.first] == n
  }

  range_list(span.first, span.last + 1) + listed(spans[1..])
}

// Removes the first number, and returns it.
pub fn take_first(edit spans: List<Span>) -> Number? {
  claim if result is some(number) {
    listed(old spans) == [Int(number)] + listed(spans)
  } else {
    (old spans).is_empty() and spans.is_empty()
  }

  Span { first, last } = try spans.first()
  if first == last { _ = spans.remove(0) } else { spans[0] = Span { first: first + 1, last } }
  first
}
