// The records that are open.
import ./calendar { Calendar }
import ./museum { Museum }
import ./sample { sample_museum }

pub var museum = sample_museum()

pub live calendar = Calendar { first_day: @museum.first_day }
pub live whole_period = @museum.span()

pub fn open(take opened: Museum) { @museum = opened }
