// The shifts that are in no group yet, kept so that those at one run can be found without reading
// all the others.

import ./groups { is_among }
import ./timeline { Shift }

// Some shifts, and runs that their ranges lie between.
type Bin { earliest: Size, latest: Size, shifts: List<Shift> }
  claim every shift in @shifts { @earliest <= shift.earliest and shift.latest <= @latest }

fn Bin.new(shifts: [Shift]) -> Bin {
  claim identical(result.shifts, shifts)

  Bin {
    earliest: shifts.map(shift => shift.earliest).min() else panic("a bin has shifts"),
    latest: shifts.map(shift => shift.latest).max() else panic("a bin has shifts"),
    shifts,
  }
}

pub type Ungrouped { bins: List<Bin> }

pub spec fn Ungrouped.has(self, shift: Shift) -> Bool {
  any bin in @bins { is_among(shift, bin.shifts) }
}

pub fn Ungrouped.new(shifts: [Shift]) -> Ungrouped {
  claim every shift: Shift { result.has(shift) == is_among(shift, shifts) }

  // Vague shifts get bins of their own, or one in each bin would make them all reach every run.
  ordered = shifts.sorted_by(shift => ((shift.latest - shift.earliest).bit_width(), shift.earliest))
  bin_size = shifts.size.isqrt() + 1
  var bins = List<Bin>(), start = 0
  while start < ordered.size {
    invariant every shift: Shift {
      (any bin in bins { is_among(shift, bin.shifts) }) == is_among(shift, ordered[..start])
    }

    end = min(start + bin_size, ordered.size)
    bins.push(Bin(ordered[start..end]))
    start = end
  }

  Ungrouped { bins }
}

// Returns the shifts whose ranges hold `run`.
pub fn Ungrouped.at(self, run: Size) -> List<Shift> {
  claim every shift: Shift {
    is_among(shift, result) == (@has(shift) and shift.earliest <= run <= shift.latest)
  }

  var found = List<Shift>()
  for bin in @bins {
    if bin.earliest <= run <= bin.latest {
      found.append(bin.shifts.filter(shift => shift.earliest <= run <= shift.latest))
    }
  }

  found
}

// Removes the shifts whose ranges hold `run`.
pub fn Ungrouped.remove_at(edit self, run: Size) {
  claim every shift: Shift {
    @has(shift) == ((old self).has(shift) and not shift.earliest <= run <= shift.latest)
  }

  for edit bin in @bins {
    if bin.earliest <= run <= bin.latest {
      bin.shifts.retain(shift => not shift.earliest <= run <= shift.latest)
    }
  }
}
