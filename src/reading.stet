// The ways to read a half-line, which the student cycles through.
import ./alignment { Alignment }
import ./poem { Poem }
import ./syllables { Scan }

// A half-line divided into the feet of one meter.
pub data Reading { meter: Size, alignment: Alignment }

// Has a reading for each meter that the line fits, starting with those that the poem favors.
pub fn readings(analysis: Poem, line: Size, scanned: Scan) -> List<Reading> {
  weights = scanned.weights()
  analysis.ranked_fits(line).map(meter => {
    forms = analysis.meters[meter].fit(weights) else panic("the poem says that it fits")
    Reading { meter, alignment: alignment.exact(forms) }
  })
}
