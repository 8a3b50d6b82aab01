// Something in an input file that its author has to mend. Lines count from 1.
pub data Mistake { line: Int, message: Text }
