// Reads the forecast, and the conditions that rules put on it.
part of reader

// A forecast or a condition would take a name apart at one of these.
const condition_words: List<Text> = ["and", "or", "below", "above", "degree", "degrees"]

// weather rain, sun
fn Reader.read_weather_kinds(edit self, edit line: Line) {
  _ = line.eat("weather")
  for name in line.phrases("a kind of weather") {
    if name.words().first_where(word => condition_words.has(word.lower_ascii())) is some(word) {
      fail Mistake("a kind of weather can't have \"{word}\" in its name, since conditions use that")
    }

    @weather.declare(name, WeatherId(@weather.count()))
  }
}

// forecast Sat 12:00 to 18:00: rain, 12 to 15 degrees
fn Reader.read_forecast(edit self, edit line: Line) {
  _ = line.eat("forecast")
  spans = @read_when(edit line)
  if @cut_to_trip(spans).is_empty() { fail @outside_the_trip() }
  _ = line.eat_mark(":")

  var kinds = List<WeatherId>(), degrees: Degrees? = none
  for phrase in line.phrases("some weather or a temperature") {
    lower = phrase.lower_ascii()
    if (lower.strip_suffix(" degrees") else lower.strip_suffix(" degree")) is some(range) {
      set_once(edit degrees, read_degrees(range), "temperature")
    } else {
      kinds.push(@weather.lookup(phrase))
    }
  }

  for span in spans {
    @trip.forecasts.push(Forecast { span, weather: copy kinds, degrees })
  }
}

// Reads "12" or "12 to 15". A night's may be written "12 to 5".
fn read_degrees(range: Str) -> Degrees {
  (first_text, second_text) = range.cut_text(" to ")
  first = read_temperature(first_text)
  second = read_temperature(second_text else first_text)
  Degrees { low: min(first, second), high: max(first, second) }
}

fn read_temperature(text: Str) -> Int {
  text.trim_suffix(" degrees").trim_suffix(" degree").to_int()
    else fail Mistake("expected a whole number of degrees, but found \"{text}\"")
}

// Reads "snow or rain and below 5 degrees".
fn Reader.read_condition(self, phrase: Str) -> Condition {
  lower = phrase.lower_ascii()
  alternatives = lower.split_text(" or ")
    .map(tests => { tests.split_text(" and ").map(each => @read_test(each)) })

  Condition { alternatives }
}

fn Reader.read_test(self, text: Str) -> Test {
  if text.strip_prefix("below ") is some(limit) { return :below(read_temperature(limit)) }
  if text.strip_prefix("above ") is some(limit) { return :above(read_temperature(limit)) }
  :weather(@weather.lookup(text))
}
