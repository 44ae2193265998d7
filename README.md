# pours

Links a building site's concrete deliveries to the laboratory's cube results. SPEC.md has the brief.
