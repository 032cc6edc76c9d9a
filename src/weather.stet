// Decides from the forecast when a rule's condition holds.
import ./amount { Count }
import ./calendar { Minute, Span }

// The position of a declared kind of weather, such as rain.
pub type WeatherId = distinct Int

pub data Degrees { low: Int, high: Int } where low <= high

// Where forecasts overlap, all of them may come true.
pub data Forecast { span: Span, weather: List<WeatherId>, degrees: Degrees? }

pub type Test = weather(WeatherId) | below(Int) | above(Int)

// It holds when all the tests in one of the alternatives do.
pub data Condition { alternatives: List<List<Test>> }

pub data Outlook {
  minutes: Count,                 // How long the condition holds.
  first_unknown: Minute? = none,  // The first time that the forecast doesn't settle it.
}

type Answer = no | unknown | yes

spec fn Test.is_met_by(self, forecast: Forecast) -> Bool {
  match self {
    :weather(kind) => forecast.weather.has(kind)
    :below(limit) => forecast.degrees is some(degrees) and degrees.low < limit
    :above(limit) => forecast.degrees is some(degrees) and degrees.high > limit
  }
}

pub spec fn Condition.holds_at(self, forecasts: [Forecast], minute: Int) -> Bool {
  opaque
  any tests in @alternatives {
    every each in tests {
      any forecast in forecasts {
        forecast.span.start <= minute < forecast.span.end and each.is_met_by(forecast)
      }
    }
  }
}

pub fn Condition.outlook(self, forecasts: [Forecast], span: Span) -> Outlook {
  // Every minute of the weather is counted, and only once, however the forecasts overlap.
  claim result.minutes
    == range_list(span.start, span.end).count(minute => @holds_at(forecasts, minute))

  // Even a minute of it is noticed.
  claim every minute in span.start..span.end {
    if @holds_at(forecasts, minute) { result.minutes > 0 }
  }

  relevant = forecasts.filter(forecast => forecast.span.overlap(span) is not none)
  changes = changes_within(span, relevant)
  var outlook = Outlook { minutes: 0 }
  for i in 1..changes.size {
    invariant outlook.minutes
      == range_list(span.start, changes[i - 1]).count(minute => @holds_at(forecasts, minute))
    invariant every minute in span.start..changes[i - 1] {
      if @holds_at(forecasts, minute) { outlook.minutes > 0 }
    }

    start = changes[i - 1]
    answer = @answer(relevant.filter(forecast => forecast.span.covers(start)))
    prove (answer is :yes) == @holds_at(forecasts, start)
    proof steady_weather(self, forecasts, span.start, start, changes[i])
    match answer {
      :yes => outlook.minutes += changes[i] - start
      :unknown => if outlook.first_unknown is none { outlook.first_unknown = start }
      :no => {}
    }
  }

  outlook
}

// Whether no forecast starts or ends between two times.
spec fn is_steady(forecasts: [Forecast], from: Int, until: Int) -> Bool {
  every each in forecasts {
    not (from < each.span.start < until) and not (from < each.span.end < until)
  }
}

proof fn steady_weather(
  condition: Condition,
  forecasts: [Forecast],
  first: Int,
  from: Int,
  until: Int,
) {
  require first <= from <= until, is_steady(forecasts, from, until)
  decreases until - from
  claim every minute in from..until {
    condition.holds_at(forecasts, minute) == condition.holds_at(forecasts, from)
  }

  claim range_list(first, until).count(minute => condition.holds_at(forecasts, minute))
    == range_list(first, from).count(minute => condition.holds_at(forecasts, minute))
      + if condition.holds_at(forecasts, from) { until - from } else { 0 }

  if from < until { steady_weather(condition, forecasts, first, from, until - 1) }
}

// Returns the span's ends, and each time between them when a forecast starts or ends, in order.
fn changes_within(span: Span, forecasts: [Forecast]) -> List<Minute> {
  claim result.first() == span.start and result.last() == span.end
  claim result.all(minute => span.start <= minute <= span.end)
  claim every i in 1..result.size {
    result[i - 1] < result[i] and is_steady(forecasts, result[i - 1], result[i])
  }

  var changes: List<Minute> = [span.start, span.end]
  for forecast in forecasts {
    overlap = forecast.span.overlap(span) else continue
    changes.extend([overlap.start, overlap.end])
  }

  prove changes.all(minute => span.start <= minute <= span.end)
  prove every each in forecasts {
    (not span.covers(each.span.start) or changes.has(each.span.start))
      and (not span.covers(each.span.end) or changes.has(each.span.end))
  }

  in_order(changes)
}

fn in_order(take times: List<Minute>) -> List<Minute> {
  claim every j in 0..result.size {
    every i in 0..j { result[i] < result[j] }
  }

  claim every minute: Minute { result.has(minute) == (old times).has(minute) }

  times.sort()
  times.dedup()
  times
}

fn Condition.answer(self, forecasts: [Forecast]) -> Answer {
  claim (result is :yes) == any tests in @alternatives {
    every each in tests { forecasts.any(forecast => each.is_met_by(forecast)) }
  }

  var best = Answer.no
  for tests in @alternatives {
    answers = tests.map(each => each.answer(forecasts))
    if answers.has(:no) { continue }
    if not answers.has(:unknown) { return :yes }
    best = :unknown
  }

  best
}

fn Test.answer(self, forecasts: [Forecast]) -> Answer {
  claim (result is :yes) == forecasts.any(forecast => @is_met_by(forecast))

  ranges = forecasts.filter_map(forecast => forecast.degrees)
  verdicts = match self {
    :weather(kind) => forecasts.map(forecast => forecast.weather.has(kind))
    :below(limit) => ranges.map(degrees => degrees.low < limit)
    :above(limit) => ranges.map(degrees => degrees.high > limit)
  }

  if verdicts.is_empty() { :unknown } else if verdicts.has(true) { :yes } else { :no }
}
