// A job on the list.
import json { Json }
import ./entry { Entry }

pub data Kept { key number: Int, form: Entry }

pub Kept is Json { is_saved = true }
