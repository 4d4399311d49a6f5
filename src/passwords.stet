// When a signed-in caller's password is checked.
import server/account

// For how long after logging in a caller's password needn't be checked. One that's sent always is.
pub fn grace_for(password: account.Password?) -> Duration {
  if password is none { 10m } else { 0s }
}
