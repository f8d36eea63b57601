# spanning
Minimum and maximum spanning forests by Prim's algorithm. SPEC.md says what's being built.
