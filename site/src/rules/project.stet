// A recording, with the masks that have been put on it.
import json { Json }
import ./mask { Mask }
import ./recording { Recording }

pub data Project { recording: Recording, masks: List<Mask> = [] }
pub Project is Json
