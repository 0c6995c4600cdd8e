// Translates block numbers to cylinders, heads and sectors on an invented zoned disk, and back.

pub module
