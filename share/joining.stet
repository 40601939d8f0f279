// Jobs hold customers' addresses and phone numbers, so everyone has to be invited.
pub const anyone_may_join = false
