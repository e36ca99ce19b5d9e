// The technician's own standards, which apply to every site.
import json { Json }
import storage
import ./rules/advice { ShareLimit }
import ./rules/units { FineMeters }

// How far apart two water levels can be, in centimeters, and still count as similar.
pub type Tolerance = Int where 1 <= it <= 100

data Preferences is Json { share_limit: ShareLimit = 10, tolerance_cm: Tolerance = 10 }

live saved = storage.slot("preferences", Preferences {})

pub live share_limit = @saved.value.share_limit
pub live tolerance_cm = @saved.value.tolerance_cm
pub live tolerance = FineMeters.units(@tolerance_cm * 10)

pub fn set_tolerance(centimeters: Tolerance) { @saved.change(it => it.tolerance_cm = centimeters) }

pub fn set_share_limit(limit: ShareLimit) { @saved.change(it => it.share_limit = limit) }
