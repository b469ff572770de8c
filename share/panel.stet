// How many classmates vote on each comparison. It's odd, so there's never a tie.
pub const panel_size = 3
