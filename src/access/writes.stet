// What every write goes through, whoever sends it.
part of access

// `admit` says whether this caller may use the route, and fails if not. So a replaced token gets
// 401 before anything else, and someone who may not use the route is told just that.
fn admit_write<T>(
  edit tx: Tx,
  bearer: Bearer,
  request: http.Request,
  admit: fn(edit Tx) -> T fails error.Error,
) -> T {
  hold_token(edit tx, bearer)
  caller = admit(edit tx)
  refuse_query(request)
  caller
}

// No write reads its query string, so whatever its sender meant by one would be ignored.
fn refuse_query(request: http.Request) {
  (_, query) = request.target().cut('?')
  error.check(
    (query else "").is_empty(),
    "a write takes no parameters in its URL",
    code: "has_query",
  )
}
