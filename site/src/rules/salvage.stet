// Reading the save, which may have been damaged.
import json
import ./progress { Progress }

pub fn read_save(text: Str) -> Progress? { json.try_decode<Progress>(text) }
