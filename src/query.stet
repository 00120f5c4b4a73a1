// Values that several routes read from the query.

// A Bool would take other words too, such as 1.
pub type TrueOrFalse = Text where it == "true" or it == "false", "has to be true or false"
