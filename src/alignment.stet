// Lines a half-line up with a meter, with as few breaks as there can be.
import ./meters { Form, Meter }
import ./syllables { Scan, Weight }

// Stopping early costs more than one break and less than two, however much is left. So a line
// that's still being typed is nearest to a meter that it begins, and not just to the shortest.
const usual_break_cost = 2
const stop_cost = 3

// At this cost a break is chosen only if there's no other way, since stopping early is cheaper.
const last_resort_break_cost = stop_cost + 1

pub type Step =
  | kept             // a syllable that the form accepts
  | swapped          // a syllable of the wrong weight
  | extra            // a syllable that the form has no place for
  | missing(Weight)  // a place in the form that has no syllable
  | stop             // the half-line ends here, before the meter does

pub fn Step.takes_syllable(self) -> Bool { self is :kept | :swapped | :extra }

pub fn Step.is_break(self) -> Bool { self is :swapped | :extra | :missing(_) }

pub data Foot { form: Form, steps: List<Step> }

pub fn Foot.is_sound(self) -> Bool { @steps.all(step => step is :kept) }

pub fn Foot.is_broken(self) -> Bool { @steps.any(step => step.is_break()) }

// `feet` ends early if one of them has a `:stop`.
pub data Alignment { feet: List<Foot>, cost: Int }

pub fn Alignment.is_broken(self) -> Bool { @feet.any(foot => foot.is_broken()) }

// The alignment of a half-line that `Meter.fit` found these forms for.
pub fn exact(forms: [Form]) -> Alignment {
  claim result.feet.map(foot => foot.form) == forms

  feet = forms.map(form => Foot { form, steps: List.filled(form.pattern.size, Step.kept) })
  Alignment { feet, cost: 0 }
}

// For each place in the half-line, the least that it costs to go on from there.
type Costs = List<Int>

// A half-line to line up, and what each of its breaks costs.
type Search { weights: List<Weight>, last_can_be_short: Bool, per_break: Int }

fn Search.new(scanned: Scan, per_break: Int) -> Search {
  Search { weights: scanned.weights(), last_can_be_short: scanned.last_can_be_short, per_break }
}

pub fn nearest(meter: Meter, scanned: Scan) -> Alignment {
  cheapest(meter, Search(scanned, usual_break_cost))
}

// Lines the half-line up with no break, though it may stop early. Returns none if it has to break.
pub fn sound_start(meter: Meter, scanned: Scan) -> Alignment? {
  claim if result is some(aligned) { not aligned.is_broken() }

  aligned = cheapest(meter, Search(scanned, last_resort_break_cost))
  if aligned.is_broken() { none } else { aligned }
}

fn cheapest(meter: Meter, search: Search) -> Alignment {
  require meter.feet.size > 0 and meter.feet.all(forms => forms.size > 0)

  weights = search.weights

  // from_foot[n] has the costs at the start of foot n. After the last foot, all is extra.
  var from_foot: List<Costs> = [
    List.filled_by(weights.size + 1, at => (weights.size - at) * search.per_break),
  ]
  for forms in reverse meter.feet {
    var best = List.filled(weights.size + 1, Int.max_value())
    for form in forms {
      costs = form_costs(form, search, from_foot[0])[0]
      for at, cost in costs { best[at] = min(best[at], cost) }
    }

    from_foot.insert(0, best)
  }

  var feet = List<Foot>(), at = 0
  for index, forms in meter.feet {
    (cost, rest) = (from_foot[index][at], from_foot[index + 1])
    foot = best_foot(forms, search, at, cost, rest)
    at += foot.steps.count(step => step.takes_syllable())
    feet.push(foot)
    if foot.steps.has(:stop) { break }
  }

  feet[feet.size - 1].steps.grow_by(weights.size - at, :extra)
  Alignment { feet, cost: from_foot[0][0] }
}

// Returns the costs at each place in the form, and last of all `rest`, which are those after it.
fn form_costs(form: Form, search: Search, rest: Costs) -> List<Costs> {
  (weights, per_break) = (search.weights[..], search.per_break)
  var rows: List<Costs> = [rest]
  for wanted in reverse form.pattern {
    next = rows[0]
    var row = next.map(cost => cost + per_break)  // The syllable is missing.
    for at in reverse 0..weights.size {
      as_placed = next[at + 1] + if weights[at] == wanted { 0 } else { per_break }
      as_extra = row[at + 1] + per_break
      row[at] = min(row[at], min(as_placed, as_extra))

      // The line may stop here. It's a break as well, if its last syllable can't take this weight.
      if at == weights.size - 1 {
        is_sound = wanted is :long or search.last_can_be_short
        row[at] = min(row[at], stop_cost + if is_sound { 0 } else { per_break })
      }
    }

    rows.insert(0, row)
  }

  rows
}

// Of the forms that lead to the least cost, chooses the one that breaks latest, if at all.
fn best_foot(forms: [Form], search: Search, at: Int, cost: Int, rest: Costs) -> Foot {
  candidates = forms.filter_map(form => {
    rows = form_costs(form, search, rest)
    if rows[0][at] == cost {
      Foot { form, steps: cheapest_steps(form, search, at, rows) }
    } else {
      none
    }
  })

  candidates.min_by(
    foot => -(foot.steps.find_where(step => step is not :kept) else search.weights.size + 1)
  ) else panic("the least cost came from one of these forms")
}

fn cheapest_steps(form: Form, search: Search, start: Int, rows: [Costs]) -> List<Step> {
  (weights, per_break) = (search.weights[..], search.per_break)
  var steps = List<Step>(), place = 0, at = start
  while place < form.pattern.size {
    cost = rows[place][at]
    wanted = form.pattern[place]
    found = weights.get(at)
    if at == weights.size - 1 {
      if cost == stop_cost { return steps + [Step.kept, Step.stop] }
      if cost == stop_cost + per_break { return steps + [Step.swapped, Step.stop] }
    }

    step: Step = if found == wanted and cost == rows[place + 1][at + 1] {
      :kept
    } else if found is not none and cost == rows[place + 1][at + 1] + per_break {
      :swapped
    } else if cost == rows[place + 1][at] + per_break {
      :missing(wanted)
    } else {
      :extra
    }

    if step.takes_syllable() { at += 1 }
    if step is not :extra { place += 1 }
    steps.push(step)
  }

  steps
}
