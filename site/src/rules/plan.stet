// Everything that the marshal enters. The rest of the page is worked out from this.
import json { Json }
import ./march { Pace }
import ./ranks { Ranks }
import ./square { Square }
import ./track { Track }

pub data Plan { title: Text, square: Square, ranks: Ranks, pace: Pace, track: Track }
pub Plan is Json
