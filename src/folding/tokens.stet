// A token stands for a known line, or for a known run of them. No line has the token 0.
pub type Token = u16

pub const token_count = 1 << 16

// The lines have the tokens below this, and the runs have the rest.
pub const first_run_token = token_count - 4096
