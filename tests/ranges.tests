// Small numbers for generated tests to draw, such as a grid's side or a team's size.

pub type UpToSix = Int where 0 <= it <= 6
pub type OneToThree = Int where 1 <= it <= 3
pub type OneToFour = Int where 1 <= it <= 4
pub type OneToFive = Int where 1 <= it <= 5
pub type OneToSeven = Int where 1 <= it <= 7
pub type TwoToSix = Int where 2 <= it <= 6
pub type TwoToSixteen = Int where 2 <= it <= 16
