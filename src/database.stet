// The tables, and the rules that the database itself enforces.
import server/db
import server/db_rules
import server/idempotency_sql

pub type Migrations {}

// At startup the server runs any of these that it hasn't run before. To change a table, add a step
// at the end, and never edit one that has run.
pub Migrations is db.Schema {
  steps = [
    // Another app has another id, so neither starts on the other's database. Only change it if you
    // copy this project to begin a new app.
    db.app_id("856ae8b52fb7b3ef"),
    idempotency_sql.create_table,
    db.step(
      "create_account",
      """
        create table account (
          id bigserial primary key,
          name text not null,
          role text not null,
          token_hash bytea unique);
        insert into account (name, role) values ('admin', 'staff')
        """,
    ),
    db.step(
      "create_contract",
      """
        create table contract (
          id bigserial primary key,
          name text not null,
          currency text not null,
          time_zone text not null,
          starts_on date not null,
          due_on date not null,
          check (starts_on <= due_on))
        """,
    ),
    db.step(
      "create_seat",
      """
        create table seat (
          contract_id bigint not null references contract,
          account_id bigint not null references account,
          post text not null check (post in ('captain', 'engineer')),
          primary key (contract_id, account_id));
        create index seat_by_account on seat (account_id, contract_id)
        """,
    ),
    db.step(
      "create_stoppage",
      """
        create table stoppage (
          id bigserial primary key,
          contract_id bigint not null references contract,
          kind text not null check (kind in ('breakdown', 'passing_ship', 'rough_water')),
          starts_at timestamptz not null,
          ends_at timestamptz not null,
          note text not null,
          logged_by bigint not null references account,
          logged_at timestamptz not null default now(),
          status text not null default 'pending'
            check (status in ('pending', 'accepted', 'disputed', 'withdrawn')),
          check (starts_at < ends_at));
        create index stoppage_by_contract on stoppage (contract_id, id)
        """,
    ),
    db.step(
      "create_decision",
      """
        create table decision (
          id bigserial primary key,
          stoppage_id bigint not null references stoppage,
          status text not null check (status in ('accepted', 'disputed', 'withdrawn')),
          reason text check (reason is not null or status <> 'disputed'),
          decided_by bigint not null references account,
          decided_at timestamptz not null default now());
        create index decision_by_stoppage on decision (stoppage_id, id)
        """,
    ),
    db_rules.always(
      "status_is_last_decision",
      "stoppage",
      """
        status = coalesce(
          (select status from decision where stoppage_id = stoppage.id order by id desc limit 1),
          'pending')
        """,
    ),
    db_rules.on_update(
      "only_status_changes",
      "stoppage",
      """
        (new.contract_id, new.kind, new.starts_at, new.ends_at, new.note, new.logged_by, new.logged_at)
          = (old.contract_id, old.kind, old.starts_at, old.ends_at, old.note, old.logged_by, old.logged_at)
        """,
    ),
    db_rules.on_delete("stoppage_is_kept", "stoppage", "false"),
    db_rules.on_update("decision_is_final", "decision", "false"),
    db_rules.on_delete("decision_is_kept", "decision", "false"),
    db.step(
      "create_terms",
      """
        create table terms (
          id bigserial primary key,
          contract_id bigint not null references contract,
          effective_on date not null,
          precedence text[] not null,
          port_pay_per_hour numeric(11, 2) not null check (port_pay_per_hour >= 0),
          port_earns_time boolean not null,
          weather_pay_per_hour numeric(11, 2) not null check (weather_pay_per_hour >= 0),
          weather_earns_time boolean not null,
          recorded_at timestamptz not null default now());
        create index terms_by_contract on terms (contract_id, effective_on, id)
        """,
    ),
    db_rules.always(
      "terms_begin_with_contract",
      "contract",
      "starts_on = (select min(effective_on) from terms where contract_id = contract.id)",
    ),
    db_rules.on_update("contract_is_final", "contract", "false"),
    db_rules.on_update("terms_are_final", "terms", "false"),
    db_rules.on_delete("terms_are_kept", "terms", "false"),
    db.step(
      "create_closed_season",
      """
        create table closed_season (
          id bigserial primary key,
          contract_id bigint not null references contract,
          name text not null,
          first_day date not null,
          last_day date not null,
          recorded_at timestamptz not null default now(),
          canceled_at timestamptz,
          check (first_day <= last_day));
        create index closed_season_by_contract on closed_season (contract_id, first_day, id)
        """,
    ),
    db_rules.on_update(
      "season_is_only_canceled",
      "closed_season",
      """
        (new.contract_id, new.name, new.first_day, new.last_day, new.recorded_at)
          = (old.contract_id, old.name, old.first_day, old.last_day, old.recorded_at)
        and new.canceled_at = coalesce(old.canceled_at, new.canceled_at)
        """,
    ),
    db_rules.on_delete("season_is_kept", "closed_season", "false"),
    db_rules.always(
      "withdrawn_is_final",
      "stoppage",
      """
        status = 'withdrawn' or not exists (
          select 1 from decision where stoppage_id = stoppage.id and status = 'withdrawn')
        """,
    ),

    // This is `may_become` again, for whatever saves a decision without asking it.
    db_rules.on_insert(
      "decision_follows_the_last",
      "decision",
      """
        case coalesce(
          (select status from decision where stoppage_id = new.stoppage_id and id < new.id
            order by id desc limit 1),
          'pending')
        when 'pending' then new.status <> 'withdrawn'
          or (select kind from stoppage where id = new.stoppage_id) <> 'breakdown'
        when 'accepted' then new.status = 'disputed'
        when 'disputed' then new.status in ('accepted', 'withdrawn')
        else false end
        """,
    ),
    db_rules.on_insert(
      "nobody_reviews_their_own",
      "decision",
      """
        new.status = 'withdrawn'
          or new.decided_by <> (select logged_by from stoppage where id = new.stoppage_id)
        """,
    ),

    // It only covers new decisions, so what captains withdrew before it stands. An older build
    // would let them withdraw each other's breakdowns, so it mustn't start.
    db_rules.on_insert(
      "nobody_withdraws_their_own_breakdown",
      "decision",
      """
        new.status <> 'withdrawn' or (
          select kind <> 'breakdown' or logged_by <> new.decided_by
          from stoppage where id = new.stoppage_id)
        """,
    ).block_rollback(),

    // A stored token would still sign in as the admin after ADMIN_TOKEN had been changed.
    db.step(
      "admin_has_no_stored_token",
      """
        update account set token_hash = null where id = 1;
        alter table account
          add constraint admin_has_no_stored_token check (id <> 1 or token_hash is null)
        """,
    ),
    db.step(
      "create_certificate",
      """
        create table certificate (
          contract_id bigint not null references contract,
          number bigint not null,
          first_day date not null,
          last_day date not null,
          net jsonb not null,
          billed jsonb not null,
          document text not null,
          primary key (contract_id, number),
          check (first_day <= last_day))
        """,
    ),

    // After a gap in the numbers the subquery is null, which breaks the rule too.
    db_rules.on_insert(
      "certificate_follows_the_last",
      "certificate",
      """
        new.first_day = case when new.number = 1
          then (select starts_on from contract where id = new.contract_id)
          else (select last_day + 1 from certificate
            where contract_id = new.contract_id and number = new.number - 1) end
        """,
    ),
    db_rules.on_update("certificate_is_final", "certificate", "false"),
    db_rules.on_delete("certificate_is_kept", "certificate", "false"),

    // Don't index decisions by `id` alone. Postgres may then look for a stoppage's last decision by
    // walking back through everyone's, if its statistics say that one stoppage has most of them. So
    // the key begins with the stoppage, and ids are kept unique by an index that no query matches.
    db.step(
      "index_decision_key",
      "create unique index concurrently if not exists decision_key on decision (stoppage_id, id)",
    ),
    db.step(
      "index_decision_id",
      "create unique index concurrently if not exists decision_id_is_unique on decision ((id + 0))",
    ),
    db.step(
      "key_decision_by_stoppage",
      """
        alter table decision
          drop constraint decision_pkey,
          add constraint decision_pkey primary key using index decision_key;
        drop index decision_by_stoppage
        """,
    ),
  ]
}
