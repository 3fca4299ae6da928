# phasegate
A reader-writer gate that alternates reading and writing turns. NOTES.md lists its rules.
