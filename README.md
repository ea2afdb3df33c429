# Apartment move-out settlement

An HTTP service that settles a housing cooperative's move-outs, as SPEC.md describes.
