# patches

Finds the places in a large grid that resemble a small masked pattern. SPEC.md says what it's to do.
