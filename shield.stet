// Swaps fragile parts of a text for tokens before an outside process rewrites it, and restores them
// afterward.

pub module
