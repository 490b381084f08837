// The store writes the whole of an episode for each step of its review, however small the request.
// So each member has an allowance, which keeps them from filling the disk.

// Leave to save this episode again.
pub check Permit { pub readonly episode_id: Text }
