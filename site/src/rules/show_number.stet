// What an overnight show is known by.

pub type ShowNumber = Int where 1 <= it <= 99_999_999
