// A reader-writer gate that alternates reading and writing turns.

pub module
