// The store writes the whole of an episode for each step of its review, however small the request.
// So each member has an allowance, which keeps them from filling the disk.
import server/http { Request, SignedIn }
import server/rate
import ./access
import ./state { database, saved_size }

// The burst is enough to protect, pin, approve and accept the whole of the largest batch.
const saved_bytes = rate.Rate { name: "saved_bytes", n: 2_000_000, per: 1s, burst: 128_000_000 }

// Leave to save this episode again.
pub check Permit { pub readonly episode_id: Text }

// Takes the episode's size from the caller's allowance, or fails with 429 if they have to wait.
pub fn spend(caller: SignedIn<Text>, request: Request, episode_id: Str) -> Permit {
  claim if succeeds { result.episode_id == episode_id }

  size = database.read(request, state => {
    saved_size(access.viewer_for(caller).find(state, episode_id).episode)
  })

  rate.enforce(saved_bytes, caller.id, size)
  Permit { episode_id }
}
