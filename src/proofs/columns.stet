// Why it's enough to look at each longest run of slots.
part of columns

spec fn has_run(found: BitSet, run: Run) -> Bool {
  opaque
  every at: Size {
    if is_in_run(run, at) { found.has(at) }
  }
}

// Whether `found` has each column with this spacing that starts before `end`.
spec fn has_columns_before(
  found: BitSet,
  survey: Survey,
  clues: Clues,
  base: Int,
  spacing: Int,
  end: Int,
) -> Bool {
  every run: Run {
    if run.spacing == spacing and run.first < end and is_column(survey, clues, base, run) {
      has_run(found, run)
    }
  }
}

proof fn longer_run_has_values(
  survey: Survey,
  clues: Clues,
  base: Int,
  run: Run,
  longer: Run,
  shift: Size,
) {
  require longer.spacing == run.spacing,
    run.first == longer.first + shift * run.spacing,
    shift + run.length <= longer.length,
    has_four_values(survey, clues, base, run)
  claim has_four_values(survey, clues, base, longer)

  prove every k in 0..run.length {
    if counts(survey, clues, base, run.first + k * run.spacing) {
      has_value(
        survey,
        clues,
        base,
        longer,
        clues.layout.spelled(survey.image, run.first + k * run.spacing),
      )
    }
  } by {
    has_value_at(survey, clues, base, longer, k + shift, run.first + k * run.spacing)
  }
}

proof fn has_value_at(survey: Survey, clues: Clues, base: Int, run: Run, k: Int, at: Int) {
  require 0 <= k < run.length, at == run.first + k * run.spacing, counts(survey, clues, base, at)
  claim has_value(survey, clues, base, run, clues.layout.spelled(survey.image, at))
}

// A column that follows a slot is part of the column that starts at that slot.
proof fn found_from_earlier(found: BitSet, survey: Survey, clues: Clues, base: Int, run: Run) {
  require is_column(survey, clues, base, run),
    is_slot(survey, clues, base, run.first - run.spacing),
    has_columns_before(found, survey, clues, base, run.spacing, run.first)
  claim has_run(found, run)

  prove is_slot(survey, clues, base, run.first + (run.length - 1) * run.spacing)

  longer = Run { first: run.first - run.spacing, spacing: run.spacing, length: run.length + 1 }
  longer_run_has_values(survey, clues, base, run, longer, 1)

  prove every k in 0..run.length { is_in_run(longer, run.first + k * run.spacing) } by {
    step_is_in_run(longer, k + 1, run.first + k * run.spacing)
  }
}

proof fn step_is_in_run(run: Run, k: Int, at: Int) {
  require 0 <= k < run.length, at == run.first + k * run.spacing
  claim is_in_run(run, at)
}

proof fn column_starts_at_a_slot(survey: Survey, clues: Clues, base: Int, run: Run) {
  require is_column(survey, clues, base, run)
  claim is_slot(survey, clues, base, run.first) and run.first < survey.image.size
}

proof fn nothing_new_starts(
  found: BitSet,
  survey: Survey,
  clues: Clues,
  base: Int,
  spacing: Size,
  first: Size,
) {
  require has_columns_before(found, survey, clues, base, spacing, first),
    not is_slot(survey, clues, base, first) or is_slot(survey, clues, base, first - spacing)
  claim has_columns_before(found, survey, clues, base, spacing, first + 1)

  prove every run: Run {
    if run.spacing == spacing and run.first == first and is_column(survey, clues, base, run) {
      has_run(found, run)
    }
  } by {
    found_from_earlier(found, survey, clues, base, run)
  }
}
