// Where a run's trade comes from.
import ./diary { Diary }
import ./trade { Count }

pub type Source = made_up(shops: Count) | diary(Diary)
