import json { Json }
import sql { Row }

// A stretch of time that includes its start and not its end, so that one can begin as another ends.
pub data Period { starts_at: Moment, ends_at: Moment }
  where starts_at < ends_at, "must end after it starts"

pub Period is Json
pub Period is Row

pub fn Period.has(self, moment: Moment) -> Bool { @starts_at <= moment < @ends_at }
