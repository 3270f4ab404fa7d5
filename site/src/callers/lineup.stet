// Tonight's callers, from the easiest house to the hardest.
import ../rules/caller { Caller }
import ./doris { doris }

pub const callers: List<Caller> = [doris]
