// What the user chooses for a whole run, apart from the sensors and the files.
import ./ticks { Rate }
import ./track { MaxGap }

pub data Settings { rate: Rate, max_gap: MaxGap? = none, is_continuous: Bool = false }
