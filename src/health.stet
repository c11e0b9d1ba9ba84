// Whether reports are being saved, for /healthz. One that isn't gets no orders, so its heater
// stops. This is kept in memory, since it's needed just when the disk won't take it.

pub locked port Health = Saving { note_saved, note_unsaved, is_well }

// The time of the last report that couldn't be saved, unless one has been saved since.
pub type Saving { failed_at: MonotonicTime? = none }

pub fn Saving.new() -> Saving { Saving {} }

pub fn Saving.note_saved(edit self) { @failed_at = none }

pub fn Saving.note_unsaved(edit self, now: MonotonicTime) { @failed_at = now }

pub fn Saving.is_well(self, now: MonotonicTime) -> Bool {
  failed_at = @failed_at else return true
  now - failed_at >= 10m
}
