// Tonight's callers, from the easiest house to the hardest.
import ../rules/caller { Caller }
import ./doris { doris }
import ./hattie { hattie }
import ./marge { marge }
import ./odile { odile }
import ./winnie { winnie }

pub const callers: List<Caller> = [doris, marge, odile, hattie, winnie]
