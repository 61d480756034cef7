import ./meters { Form, Meter }
import ./syllables { Weight }

// Reads marks such as "u-- u---", in which spaces are only for the reader.
pub fn weights_of(marks: Str) -> List<Weight> {
  marks.chars.filter_map(mark => Weight.all.first_where(weight => weight.mark == "{mark}"))
}

// Each foot lists its patterns, with spaces between them.
pub fn meter_of(name: Str, feet: [Str]) -> Meter {
  Meter {
    name,
    feet: feet.map(foot => {
      foot.words().map(marks => Form { pattern: weights_of(marks), name: marks, explanation: "" })
    }),
  }
}
