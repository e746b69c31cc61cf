# Shelter Beds for Tonight

An HTTP service that books beds across a city's shelters. SPEC.md describes it.
