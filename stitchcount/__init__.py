"""The older pattern checker: a reader for the notation, and running counts."""
