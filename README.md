# Stadium Card Mosaic

An HTTP service where supporters paint one layered stadium mosaic together. See SPEC.md.
