// Who rings the overnight show, and from which houses. Its number alone decides that.
import random
import ../callers/doris { doris }
import ../callers/hattie { hattie }
import ../callers/marge { marge }
import ../callers/odile { odile }
import ../callers/winnie { winnie }
import ../rules/caller { Caller }
import ../rules/show_number { ShowNumber }
import ../rules/show_size { radios_by_call }
import ./home { draw_home, is_fair }

// Odile says that she has five radios, and Winnie eight.
const regulars: List<Caller> = [marge, odile, doris, hattie, winnie]

pub fn callers_for(number: ShowNumber) -> List<Caller> {
  claim result.size == 5
    and every call_index, caller in result { is_fair(caller.house, 4 + call_index) }

  var callers = List<Caller>()
  for call_index, radios in radios_by_call {
    var rng = random.stream(number, call_index)
    callers.push(Caller { ..regulars[call_index], house: draw_home(edit rng, radios) })
  }

  callers
}
