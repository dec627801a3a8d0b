// Narrows the results by instrument, busyness and clashes.
import widgets/range_slider { Range }
import ./fits { Fit }
import ../music/patterns { Instrument }

// The top of the busyness scale, which also stands for anything busier.
pub const busiest = 16

// With no `instrument`, every one passes. Busyness is in hits a bar.
pub data Filter {
  instrument: Instrument? = none,
  busyness: Range = Range { low: 1, high: busiest },
  is_clash_free: Bool = false,
}

pub fn Filter.passes(self, fit: Fit) -> Bool {
  @has_instrument(fit)
    and (not @is_clash_free or fit.score.clashes == 0)
    and @busyness.low <= min(fit.part.hits_per_bar(), busiest) <= @busyness.high
}

// The chosen instrument has results, and they all clash, even those that the other filters hide.
pub fn Filter.has_only_clashes(self, found: [Fit]) -> Bool {
  found.any(fit => @has_instrument(fit))
    and not found.any(fit => @has_instrument(fit) and fit.score.clashes == 0)
}

fn Filter.has_instrument(self, fit: Fit) -> Bool {
  @instrument is none or @instrument == fit.pattern.instrument
}
