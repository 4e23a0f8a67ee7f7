// Refuses a period that landed far more of a component than the fields read.
