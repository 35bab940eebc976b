# The program uses only Python's standard library.
