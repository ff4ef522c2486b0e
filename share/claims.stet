// How long a claim is safe for, after its writer last worked on the panel.
pub const claim_minutes = 30
