// Finds the account that a request's token belongs to.
part of access

// In order of rank, since the library knows a role by its number.
pub type Role = member | staff
pub Role is Json
pub Role is Row

// The first migration adds this account, which is staff.
pub const admin_id = 1

// Who sent a request, and the stored token that they sent. ADMIN_TOKEN isn't one of those.
pub type Bearer { account: Int, token_hash: [u8; 32]? }

fn Bearer.account_id(self) -> Text { "{@account}" }

data TokenOwner is Row { id: Int, role: Role }

// The admin's token is a setting, and the database refuses to store one for that account. Every
// other is stored, as its hash.
pub fn sign_in(request: http.SignInRequest, admin_token: keys.Key) -> auth.SignIn<Bearer> {
  proof = auth.verify_key("ADMIN_TOKEN", request.bearer(), admin_token) catch e {
    return auth.key_unavailable(e)
  }

  if proof is not none {
    admin = Bearer { account: admin_id, token_hash: none }
    return auth.by_proof_lookup_with_id(
      proof,
      _ => :found(admin, Int(Role.staff)),
      Bearer.account_id,
    )
  }

  auth.by_hash_with_id(request.bearer(), hash => {
    owner = find_owner(hash) else return :unknown
    :found(Bearer { account: owner.id, token_hash: hash }, Int(owner.role))
  }, Bearer.account_id)
}

fn find_owner(hash: [u8; 32]) -> TokenOwner? {
  Accounts.whole().find_by_token<TokenOwner>("token_hash", hash)
}
