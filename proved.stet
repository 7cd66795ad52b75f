// Rules about several calls, in a user's terms.
import ./fdr { DamagedSave, Series }

// Asking for a test and cancelling it neither costs nor gains anything, whatever the rule, the cap
// or the floor. So no number of them can drain the allowance, or make any out of grants.
pub fn cancelling_undoes_asking(take series: Series) -> Bool {
  claim succeeds and result

  before = series
  _ = series.cancel(series.ask().test)
  series.allowance_units() == before.allowance_units()
    and series.granted_units() == before.granted_units()
    and series.next_threshold() == before.next_threshold()
    and series.discovery_count() == before.discovery_count()
}

// A series that's kept as a Save, as in a list, is never refused and loses nothing.
pub fn saving_loses_nothing(series: Series) -> Series fails DamagedSave {
  claim succeeds and identical(result, series)

  proof fdr.reads_back(series)
  series.to_save().to_series()
}
