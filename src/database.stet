// The tables, and the rules that the database itself enforces.
import server/db
import server/idempotency_sql

pub type Migrations {}

// At startup the server runs any of these that it hasn't run before. To change a table, add a step
// at the end, and never edit one that has run.
pub Migrations is db.Schema {
  steps = [
    // Another app has another id, so neither starts on the other's database. Only change it if you
    // copy this project to begin a new app.
    db.app_id("856ae8b52fb7b3ef"),
    idempotency_sql.create_table,
    db.step(
      "create_account",
      """
        create table account (
          id bigserial primary key,
          name text not null,
          role text not null,
          token_hash bytea unique);
        insert into account (name, role) values ('admin', 'staff')
        """,
    ),
    db.step(
      "create_contract",
      """
        create table contract (
          id bigserial primary key,
          name text not null,
          currency text not null,
          time_zone text not null,
          starts_on date not null,
          due_on date not null,
          check (starts_on <= due_on))
        """,
    ),
    db.step(
      "create_seat",
      """
        create table seat (
          contract_id bigint not null references contract,
          account_id bigint not null references account,
          post text not null check (post in ('captain', 'engineer')),
          primary key (contract_id, account_id));
        create index seat_by_account on seat (account_id, contract_id)
        """,
    ),
    db.step(
      "create_stoppage",
      """
        create table stoppage (
          id bigserial primary key,
          contract_id bigint not null references contract,
          kind text not null check (kind in ('breakdown', 'passing_ship', 'rough_water')),
          starts_at timestamptz not null,
          ends_at timestamptz not null,
          note text not null,
          logged_by bigint not null references account,
          logged_at timestamptz not null default now(),
          status text not null default 'pending'
            check (status in ('pending', 'accepted', 'disputed', 'withdrawn')),
          check (starts_at < ends_at));
        create index stoppage_by_contract on stoppage (contract_id, id)
        """,
    ),
  ]
}
