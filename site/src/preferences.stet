// The technician's own standards, which apply to every site.
import json { Json }
import storage
import ./rules/advice { ShareLimit }

data Preferences is Json { share_limit: ShareLimit = 10 }

live saved = storage.slot("preferences", Preferences {})

pub live share_limit = @saved.value.share_limit

pub fn set_share_limit(limit: ShareLimit) { @saved.change(it => it.share_limit = limit) }
