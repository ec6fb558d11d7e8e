# penalties
Penalty weights that adapt during your own search. SPEC.md describes the package.
