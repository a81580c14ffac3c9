// What a captain can log, and the states that an entry goes through.
import json { Json }
import sql { Row }

pub type Kind = breakdown | passing_ship | rough_water
pub Kind is Json
pub Kind is Row

pub type Status = pending | accepted | disputed | withdrawn
pub Status is Json
pub Status is Row
