// A job on the list.
import json { Json }
import time { Date }
import ./entry { Entry }
import ./securing { Secured }

pub data Kept { key number: Int, form: Entry, secured: Secured? = none }

pub Kept is Json { is_saved = true }

pub fn Kept.is_secured(self, today: Date) -> Bool {
  @secured is some(mark) and @form.read(today) is :ready(damage) and mark.covers(damage)
}
