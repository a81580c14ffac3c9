// Who is calling, and which rows they may reach. The parts share their private names, so that no
// other module can make a caller, or get at a table without one.
part access/sign_in, access/replaced_tokens, access/writes, access/callers, access/tables

import error
import json { Json }
import keys
import sql { Row }
import server/auth
import server/db { Tx }
import server/http { MaybeStaff, Staff }
import server/row_ids { Id }
import server/tables
import server/verbs
import ./log_book { Kind }
