// How large an overnight show is. Its houses, its win and its dials all go by this, and so does the
// meaning of a saved score.

pub const radios_by_call: List<Size> = [4, 5, 6, 7, 8]
pub const calls_in_show = radios_by_call.size
pub const radios_in_show = radios_by_call.sum()
