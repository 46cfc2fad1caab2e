# bandpack

A lossless coder for many-band satellite images. SPEC.md says what it's for.
