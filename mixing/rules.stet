// The terms in which the package's claims are stated, with a file in rules/ for each subject. None
// of this is compiled, and it shares no logic with the code that it judges.
part rules/counts, rules/designs, rules/events, rules/limits, rules/rounds
part rules/textures, rules/timeline, rules/turns

import ./motor { Motor }
import ./pattern { Fade, Pattern, Step }
import ./schedule { Event, Omission, Play, Request, Skip }
import ./shape { Shape }
import ./span { end_of_time }
import ./track { Change, Pulse, Track }
import ./voice { LeftOut, Voice }
