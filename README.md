# Deep Space Antenna Time

An HTTP service that books antenna time for distant spacecraft, as SPEC.md describes.
