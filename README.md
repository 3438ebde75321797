# proportions

A Stet package for ratios with many named terms. SPEC.md says what it's to do.
