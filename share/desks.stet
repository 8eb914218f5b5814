pub const count = 20

pub type Desk = Int where 1 <= it <= count, "There's no such desk."
