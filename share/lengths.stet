// How a length of time is put into words, on the page and in the server's refusals.

pub fn in_words(minutes: Int) -> Text {
  match (minutes / 60, minutes % 60) {
    (0, rest) => "{rest} min"
    (hours, 0) => "{hours} h"
    (hours, rest) => "{hours} h {rest} min"
  }
}

expect [0, 45, 60, 135].map(in_words) == ["0 min", "45 min", "1 h", "2 h 15 min"]
