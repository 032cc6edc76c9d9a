// Decides from the forecast when a rule's condition holds.
import ./amount { Count }
import ./calendar { Minute, Span }

// The position of a declared kind of weather, such as rain.
pub type WeatherId = distinct Int

pub data Degrees { low: Int, high: Int } where low <= high

// Where forecasts overlap, all of them may come true.
pub data Forecast { span: Span, weather: List<WeatherId>, degrees: Degrees? }

pub type Test = weather(WeatherId) | below(Int) | above(Int)

// It holds when all the tests in one of the alternatives do.
pub data Condition { alternatives: List<List<Test>> }

pub data Outlook {
  minutes: Count,                 // How long the condition holds.
  first_unknown: Minute? = none,  // The first time that the forecast doesn't settle it.
}

type Answer = no | unknown | yes

pub fn Condition.outlook(self, forecasts: [Forecast], span: Span) -> Outlook {
  var relevant = List<Forecast>(), changes: List<Minute> = [span.start, span.end]
  for forecast in forecasts {
    overlap = forecast.span.overlap(span) else continue
    relevant.push(forecast)
    changes.extend([overlap.start, overlap.end])
  }

  changes.sort()
  changes.dedup()
  var outlook = Outlook { minutes: 0 }
  for i in 1..changes.size {
    start = changes[i - 1]
    match @answer(relevant.filter(forecast => forecast.span.covers(start))) {
      :yes => outlook.minutes += changes[i] - start
      :unknown => if outlook.first_unknown is none { outlook.first_unknown = start }
      :no => {}
    }
  }

  outlook
}

fn Condition.answer(self, forecasts: [Forecast]) -> Answer {
  var best = Answer.no
  for tests in @alternatives {
    answers = tests.map(each => each.answer(forecasts))
    if answers.has(:no) { continue }
    if not answers.has(:unknown) { return :yes }
    best = :unknown
  }

  best
}

fn Test.answer(self, forecasts: [Forecast]) -> Answer {
  ranges = forecasts.filter_map(forecast => forecast.degrees)
  verdicts = match self {
    :weather(kind) => forecasts.map(forecast => forecast.weather.has(kind))
    :below(limit) => ranges.map(degrees => degrees.low < limit)
    :above(limit) => ranges.map(degrees => degrees.high > limit)
  }

  if verdicts.is_empty() { :unknown } else if verdicts.has(true) { :yes } else { :no }
}
