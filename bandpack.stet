// A lossless coder for many-band satellite images.

pub module
