// Decides who is seen next. Nothing here reads the clock or the store.

// 5 is the most urgent.
pub type Acuity = Int where 1 <= it <= 5
