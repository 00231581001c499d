# Recasting an opera wardrobe

An HTTP service on Postgres that copies a production for a new cast. It decides which garments are kept, altered or remade, and tells the buyer what fabric that takes. SPEC.md is the brief, and NOTES.md has the rules.
