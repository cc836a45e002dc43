# Curtailment Claim Uploads

An HTTP service that settles claims for the energy that facilities didn't use during a
demand-response event. SPEC.md describes it, and NOTES.md has its rules.
